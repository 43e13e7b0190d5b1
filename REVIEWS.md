# Reviews

## 2027-01-08, at f8755f0

Three bugs, all seen in the built page, in Chromium. None loses saved data.

### Bugs

**1. A right read-back gets a correction that spoils their copy, if it's typed with "initials".**

- Input: the message "Ask FEMA for 15 cots", whose script reads FEMA as initials. The read-back is
  `ask initials fema for figures 15 cots`, or the same all in capitals.
- Right answer: "Their copy matches". README.md says that case is dropped, and that every cue works as
  in "figures 15", which is one group unless the message has the cue's word. The page does confirm
  `initials FEMA` in that lower-case sentence, and `initials eoc` for EOC.
- What it did: "1 difference. They have 6 groups, and you sent 5", and "correction strike word after
  ASK". They have five groups, so obeying that strikes FEMA. "Ask USAID for cots", with USAID set to
  "Read it as initials", gets the same correction for `ask initials USAID for cots`.

**2. An e-mail or web address loses dots, with no flag.**

- Input: the message "Email j.r.smith@aid.org".
- Right answer: a script from which they can write that address, with a PERIOD for each dot, or else a
  flag. README.md says that punctuation is spelled out and counted. Its exception is for initials such
  as U.N., whose dots don't matter, and here they do.
- What it did: "EMAIL / initials Juliett Romeo / SMITH / AT / AID I spell … / PERIOD / ORG". Two of the
  three dots are gone, and the read-back `email jr smith@aid.org` is confirmed. "j.b@aid.org" and
  "www.a.b.org" lose dots too, and so does the first address in "Deliver to".

**3. On a phone held sideways, "Read line by line" hides the end of a long group.**

- Input: the message "Call 555-123-4567 555-987-6543 today", in a window of 667 by 320 pixels. Press
  "Read line by line", and go on to group 3.
- Right answer: the whole group in view, or a plain sign that there's more, since the operator reads
  what's shown and presses Next.
- What it did: it showed "figures five five five dash niner eight seven", which looks complete. "Dash
  six five four three" was wholly out of view, with only a thin scroll bar to say so. It overflows at
  844 by 340 too, and fits when the phone is upright.

### For the owner to decide

Each of these follows README.md, but could hurt someone. I saw each one.

- **One Space too many confirms a message that nobody read back.** Confirm a message, change To
  station, and read it to the new station line by line. After "Done" the cursor is in the old
  read-back, so one more Space or Enter counts as editing it, and the log goes from "Heading changed"
  to "Confirmed". Should an edit that changes no group keep a read-back?
- **A right read-back is corrected when the message has a cue's words.** For "Casualty figures: one
  dead, two hurt, 12 missing at mill", typing 12 as it's said, `figures one two`, gets "three words
  before MISSING should read figures one two". That strikes HURT and a COMMA from a right copy. "Need
  initial x-ray today", typed just as its script says it, is corrected too. Should these be refused
  as unclear?
- **A wrong copy can be confirmed when it's typed as said.** "Send 157 cots" is confirmed though they
  wrote 15 SEVEN, and "Send 15 two man tents" though they wrote 152 TWO. Their own count would show
  it. Should the page ask for that?
- **Half a figure isn't asked for again.** They send "Send 15 cots. Need water", count 6, and the copy
  is `Send 1__ cots. __`. The script asks for groups three and six, but what was missed is in two, five
  and six. Should a gap that touches a group put that group in doubt?
- **A decimal point or a minus sign straight after a word is lost, with no flag.** "morphine.5 mg" is
  PERIOD 5, and "temp−5" is DASH 5, even with a true minus sign. "-5--10" is MINUS 5 DASH DASH 10.

### What I tried, and found right

- Some 30 odd texts, with signs, fractions, accents, other scripts and emoji, and some 40 phrases with
  number words.
- About 2,500 random messages with a right or a garbled read-back, each typed as written and as said.
  A station of my own obeyed each correction. With no "figure" or "initial" among the words, every
  verdict and correction was right. An earlier run with those words went wrong as described above.
- Over 100 random copies with gaps. Each request named all that was missed.
- Bad numbers and counts, a number still being typed when a button is pressed, double clicks, changing
  a confirmed heading and putting it back, passing on, and deleting several messages and undoing that.
- Two tabs, a reload straight after typing, a killed browser, a failing save (the page says so), and
  a confirmed message from the build at e3a2016.
- 9,999 groups, where pasting the text or a wholly wrong read-back takes about 5 seconds. A log of 122
  messages, the log from 320 to 1280 pixels wide, and the print styles on screen.

I tried no other browser, no real phone and no printer, and didn't repeat the offline test.

## 2027-01-08, second review, at a65a630

Two new bugs, both with "Mark a gap", and both seen in the built page, in Chromium. The first loses
saved text. The code hasn't changed since the review above, so its three bugs still stand.

### Bugs

**1. "Mark a gap" can wipe out a copy, with nothing shown as selected and no way back.**

- Input: press "Take a message", and type number 41, count 7 and the copy "Send 15 cots to Mill
  clinic". Press Ctrl+A and Ctrl+C there. Click From station and type "Shelter 2", after which the copy
  shows no selection. Press "Mark a gap", and then Ctrl+Z.
- Right answer: the copy is kept, or at least Ctrl+Z brings it back. README.md offers the button as
  another way to type `__`, and typing `__` over a selection can be undone.
- What it did: the whole copy became `__`. Twelve presses of Ctrl+Z didn't bring it back, and after a
  reload the log had `__` with 0 groups. Replacing a selection that can be seen is meant, but that can't
  be undone either: double-click 150 in "Send 150 cots to Mill", press the button, and 150 is gone.

**2. After "Mark a gap", undo and redo put words in the copy that nobody typed.**

- Input: in a new incoming message, type the number, the count and the copy "Send 15 ". Press "Mark a
  gap", and type " cots". Press Ctrl+Z six times, and then Ctrl+Shift+Z six times.
- Right answer: `Send 15 __ cots` again, as it is when the underscores are typed.
- What it did: undo stuck at `Send 15 __`, and redo made it `Send 15 __ cotsSend 15 Send 15 `.

**Bug 3 of the review above isn't only on a phone held sideways.** With Deliver to "Four Mile Creek
clinic", in a laptop's window of 1280 by 600, "Read line by line" cuts through the row that ends in
CLINIC. "Right Way Creek clinic" loses a whole row at 1366 by 650, and overflows on an upright phone
of 320 by 568.

### For the owner to decide

Each of these follows README.md or a test, but could hurt someone. I saw each one.

- **A read-back that's typed as said, but with numerals or single letters, is taken wrongly.** "Send 2 5
  gallon cans" is confirmed by `send figures 2 5 gallon cans`, though "figures two five" means that they
  wrote 25. For "Send 15 cots now", `send figures 1 5 cots now` gets "two words after SEND should read",
  which strikes COTS from a right copy. `initials E O C` and `I spell F I F T E E N` are corrected too.
  Should these be joined, or refused as unclear?
- **Caps Lock turns a right read-back into a harmful correction.** For "Come at 5 p.m. today please",
  the read-back `COME AT 5 P.M. TODAY PLEASE` gets "strike word after initials Papa Mike", which strikes
  TODAY. The last dot is a PERIOD before a capital. Should that hold in a text that's all capitals?
- **Initials that are a whole name are read as a word, and the field has no way to overrule that.**
  Deliver to "WHO" gives "deliver to WHO", with no flag, though "WHO office" is read as initials. So it
  is with "IOM" and "KABC". A name has no box to pick unless it's in the text too. Should it have one?
- **Trying the example makes its call signs the operator's.** On a first visit, press "Try a garbled
  read-back" and then "New message". The script calls COUNTY EOC and says "this is RELIEF figure four",
  and the made-up Priority request stays in the log. A test expects those stations, but README.md says
  "Neither takes the example's". Should that button count as making the example one's own?
- **An arrow is read as a comparison, with no flag.** "Raise dose 5 -> 10 mg" is sent as 5 DASH MORE
  THAN 10 MG. Should `->` be flagged?

### What I tried, and found right

- Opening it again with the server gone, or answering 404, 502 or 503. Plain HTTP under a host name,
  blocked storage (the page says that it can't save), and a frozen tab or the Back button after another
  tab's edit.
- A script, a correction, a received message and the log, each printed to PDF, and high-contrast mode.
- Logs of 500 and 3,000 messages, where typing stays quick and the log opens in under a second. Its
  search, sorting by number, Status filter and pages, and Delete and Undo by keyboard.
- An input method, typing in mid-text on a slowed processor, odd numbers, broken Unicode, some 25 more
  odd texts, 30 more phrases with number words, and a correction at a word's twelfth occurrence.
- 1,000 random presses and edits at two widths, with no panic, and the same message after each reload.

The release opens at a site's top, but is a blank page if it's served from a subfolder. I tried no other
browser, no real phone, no screen reader and no paper.
