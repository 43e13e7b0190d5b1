# Reviews

## 2027-01-08, at f8755f0

Three bugs, all seen in the built page, in Chromium. None loses saved data.

### Bugs

**1. A right read-back gets a correction that spoils their copy, if it's typed with "initials".**

- Input: the message "Ask FEMA for 15 cots", whose script reads FEMA as initials. The read-back is
  `ask initials fema for figures 15 cots`, or the same all in capitals.
- Right answer: "Their copy matches". README.md says that case is dropped, and that every cue works as
  in "figures 15", which is one group unless the message has the cue's word. The page does confirm
  `initials FEMA` in that lower-case sentence, and `initials eoc` for EOC.
- What it did: "1 difference. They have 6 groups, and you sent 5", and "correction strike word after
  ASK". They have five groups, so obeying that strikes FEMA. "Ask USAID for cots", with USAID set to
  "Read it as initials", gets the same correction for `ask initials USAID for cots`.

**2. An e-mail or web address loses dots, with no flag.**

- Input: the message "Email j.r.smith@aid.org".
- Right answer: a script from which they can write that address, with a PERIOD for each dot, or else a
  flag. README.md says that punctuation is spelled out and counted. Its exception is for initials such
  as U.N., whose dots don't matter, and here they do.
- What it did: "EMAIL / initials Juliett Romeo / SMITH / AT / AID I spell … / PERIOD / ORG". Two of the
  three dots are gone, and the read-back `email jr smith@aid.org` is confirmed. "j.b@aid.org" and
  "www.a.b.org" lose dots too, and so does the first address in "Deliver to".

**3. On a phone held sideways, "Read line by line" hides the end of a long group.**

- Input: the message "Call 555-123-4567 555-987-6543 today", in a window of 667 by 320 pixels. Press
  "Read line by line", and go on to group 3.
- Right answer: the whole group in view, or a plain sign that there's more, since the operator reads
  what's shown and presses Next.
- What it did: it showed "figures five five five dash niner eight seven", which looks complete. "Dash
  six five four three" was wholly out of view, with only a thin scroll bar to say so. It overflows at
  844 by 340 too, and fits when the phone is upright.

### For the owner to decide

Each of these follows README.md, but could hurt someone. I saw each one.

- **One Space too many confirms a message that nobody read back.** Confirm a message, change To
  station, and read it to the new station line by line. After "Done" the cursor is in the old
  read-back, so one more Space or Enter counts as editing it, and the log goes from "Heading changed"
  to "Confirmed". Should an edit that changes no group keep a read-back?
- **A right read-back is corrected when the message has a cue's words.** For "Casualty figures: one
  dead, two hurt, 12 missing at mill", typing 12 as it's said, `figures one two`, gets "three words
  before MISSING should read figures one two". That strikes HURT and a COMMA from a right copy. "Need
  initial x-ray today", typed just as its script says it, is corrected too. Should these be refused
  as unclear?
- **A wrong copy can be confirmed when it's typed as said.** "Send 157 cots" is confirmed though they
  wrote 15 SEVEN, and "Send 15 two man tents" though they wrote 152 TWO. Their own count would show
  it. Should the page ask for that?
- **Half a figure isn't asked for again.** They send "Send 15 cots. Need water", count 6, and the copy
  is `Send 1__ cots. __`. The script asks for groups three and six, but what was missed is in two, five
  and six. Should a gap that touches a group put that group in doubt?
- **A decimal point or a minus sign straight after a word is lost, with no flag.** "morphine.5 mg" is
  PERIOD 5, and "temp−5" is DASH 5, even with a true minus sign. "-5--10" is MINUS 5 DASH DASH 10.

### What I tried, and found right

- Some 30 odd texts, with signs, fractions, accents, other scripts and emoji, and some 40 phrases with
  number words.
- About 2,500 random messages with a right or a garbled read-back, each typed as written and as said.
  A station of my own obeyed each correction. With no "figure" or "initial" among the words, every
  verdict and correction was right. An earlier run with those words went wrong as described above.
- Over 100 random copies with gaps. Each request named all that was missed.
- Bad numbers and counts, a number still being typed when a button is pressed, double clicks, changing
  a confirmed heading and putting it back, passing on, and deleting several messages and undoing that.
- Two tabs, a reload straight after typing, a killed browser, a failing save (the page says so), and
  a confirmed message from the build at e3a2016.
- 9,999 groups, where pasting the text or a wholly wrong read-back takes about 5 seconds. A log of 122
  messages, the log from 320 to 1280 pixels wide, and the print styles on screen.

I tried no other browser, no real phone and no printer, and didn't repeat the offline test.
