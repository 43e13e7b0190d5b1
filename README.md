# Say Again

A message editor for relief radio operators. It counts a message's word groups, marks what could be
misheard, writes the exact script to read aloud, and turns a wrong read-back into a short correction:

> *correction word after **the second*** MILL *should read*
> CLINIC *I spell* Charlie Lima India November India Charlie

It also takes a message from another station, asks again for what was missed, and passes it on.

It's a web page with no server. Messages stay in the browser, and after one visit (over HTTPS, or on
the same machine) it opens without a network. It's written in Stet, whose pages are experimental.

## Using it

1. **Type the message,** and who it's meant for under "Deliver to", if that isn't just the other
   station. Each group gets a numbered box. Sound-alikes are highlighted and spelled.
   Pick any word to have it said, spelled or read as initials, wherever it appears in that message.
2. **Read the script.** "Read line by line" shows it in large type, and Space goes on.
3. **Type their read-back,** as written ("200 cots.") or as said ("figures two zero zero cots
   period"). Read out the correction, and edit the read-back to what they say next, until it matches.

To copy another station's message, press "Take a message".

1. **Type their heading, their group count and your copy.** Type `__` where you missed something, or
   press "Mark a gap".
2. **Read the script.** It asks for what's missing, and once nothing is, it reads the message back.
3. **Press "They confirmed it".** The message is then received, and "Pass it on" makes it one of yours.

"Log" lists the saved messages, with their direction and both stations. Each one's status and its
Delete button are in view at any width from a phone's up, since below 960 pixels its rows are cards.
While it's empty, the page shows an example.

    stet run --watch    # serves the page, and needs Node 22.15 or later
    stet test           # a few of the tests need Chromium, and --scripts also tries it offline
    stet prove
    stet release        # writes the site to site/dist

## The procedure that it follows

This is the agreed procedure. It borrows from radiogram practice, but isn't any one net's standard, so
the other station has to know it too.

- Only the text is counted, and not the heading: the number, the precedence, the stations and "Deliver
  to".
- "Deliver to" says who a message is meant for, whichever way it goes. The script that sends it, and
  the one that reads a copy back, say "deliver to" and that name straight after the precedence, before
  any "relayed from". The name is read and flagged as a station's is. It's part of the heading, so
  changing it takes away a verdict or a confirmation, as changing a station does.
- "Deliver to" is optional, and its line is left out while it's blank or only spaces. Nothing asks for
  it, no request or correction has it, and it isn't typed with their read-back. It's blank in the
  example, after "New message" or "Take a message", and in a message that was saved without it. An
  older build of the page doesn't know it, and loses it if it edits the message.
- A number may be used again, since nets restart them. There's a warning beside Number, which blocks
  nothing, while another saved message has that number and the same From station. Capitals and spaces
  at the ends of its name don't count, and two blank stations are the same.
- Punctuation is spelled out and counted, as PERIOD, COMMA, QUERY and so on, even at the very end.
- A sign between digits stays in its figure, so 2.5, 1,500 and 14:30 are one group each. So is .5.
- A fraction such as ½ is a group of its own.
- A hyphen just before a figure is MINUS after a space, an opening bracket or quote, or a sign such
  as `/` or `=`. Any other that isn't between digits is DASH. The en dash – and the sign − count as
  hyphens.
- "-5 cots" may be an item in a list, and the text can't settle that. So such a MINUS in the text is
  flagged, and a space after the hyphen makes it DASH. The word "minus" and the sign ± aren't flagged.
- A lone N or n with º or ° straight after it, or with just a dot between them, is the one group NUMBER,
  and so is №. Any other degree sign is DEGREES, as in "45°N", or after the N of "45N" or "U.N".
- Case and accents are dropped, and U.N. is the initials UN. A single letter is read as an initial.
- The last dot of U.N. is also a PERIOD if a capital or a digit comes next, even in "U.N. Camp" or
  "U.S. Army".
- A stretch between spaces is taken for an address if it has an @, or a dot with two letters straight
  after it. Each of its dots is PERIOD, unless it's in a figure or in N.º, so "j.b@aid.org" starts J
  PERIOD B. That goes for copies, read-backs and names too. In a copy, a gap ends a stretch as a space
  does.
- A character with no spoken name, such as an emoji, is kept, counted and flagged. In a station's name
  or "Deliver to" it isn't counted, and its flag says which field has it.
- "Fifteen" and "15" are different groups, in a read-back too.
- In a read-back, "figures 15" is two groups if the message has FIGURES. "Figures one five" is 15,
  unless the message has all three of those words. The other cues work in the same way.
- "Initials" and the word after it are that one group, whatever its capitals, unless the message has
  INITIALS. A letter's name there is still its letter. The singular "initial" only takes a word that
  looks like initials, so "initial assessment" is two groups.
- In a read-back, "I spell" and its letters take the place of the word typed just before them, if
  they spell that word or a listed sound-alike of it. Otherwise they're one more group, so a name
  that was typed by ear has to be deleted once it's spelled differently.
- A read-back that can be taken in two ways is refused. It gets neither a confirmation nor a
  correction, and the log says "Read-back unclear". The page quotes the doubtful words, and asks for
  them as written. This goes for a saved read-back too. There are three kinds:
  - A cue is followed by two or more lone digits or letters. "Figures 2 5" could be 25, or 2 and 5. The
    I of "I spell" and the X of "x-ray" aren't lone letters.
  - "Figure" or "initial", in the singular, is followed by the names of two or more characters.
    "Figure five seven" could be 57 or 5 SEVEN.
  - A character named after a cue comes straight before "I spell", and is a listed sound-alike of the
    word that's spelled. "Figures one five two I spell tango oscar" could be 15 TO or 152 TO.

  Only the cue's own kind of character counts, so "figure five hotel" is 5 HOTEL. A word followed by
  its own exact spelling is a group by itself, and no part of the run before it. A cue and its run
  are taken as written if they're all the message's own words.
- Nothing else is refused. After "figures", "initials", "mixed group" or "I spell", a character's name
  joins the run unless it's spelled.
- A read-back belongs to the heading that it was typed under, to the letter, including "Deliver to".
  While any of that differs it gives no verdict, and the log says "Heading changed". The operator can
  clear it, keep it for the new heading, or put the heading back. An edit keeps it only if it changes
  its groups, which spaces, capitals and cues alone don't. One that was saved without its heading
  belongs to the heading that its message was saved with.
- "Read line by line" shows the whole of the current line. If need be it leaves out the lines on either
  side, and then shrinks the type, down to the browser's ordinary size. If the line still can't fit, the
  page says that there's more. It can then be scrolled, and Next and Back go through it a row at a time
  before they leave it.
- A number word can be rewritten as a figure, but not beside another part of the same number, as in
  "twenty five", "two hundred and five" or "fifty-second", and not in "no one".
- The other station makes each fix before the next, so "the second MILL" counts from the start of
  their copy as it then stands.
- The whole text is said again if the copies have nothing in common, or if there are more than three
  fixes and that's shorter.

### Taking a message

- An incoming message's number and count start blank. Each is from 1 to 9999, and takes effect on Enter
  or on leaving its field.
- "New message" and "Take a message" both take the open message's stations, swapped if it goes the
  other way. Neither takes the example's. "Take a message" stays on an incoming message that has
  nothing but its stations.
- Incoming numbers never affect the next outgoing one. The warning on a shared number covers both
  directions, and a blank number is shared with nothing.
- The copy is typed as written, so no word is taken for a cue. It's split and flagged like any message,
  but there's no offer to rewrite a number word, since the words are the other station's.
- The box of a repeated word, figure or mark shows which one it is, such as "2nd". That counts from the
  start of the copy as it stands, as a correction does.
- In a copy, two or more underscores in a row are a gap. It hides one group or more, parts groups as a
  space does, and is never counted. Gaps with no group between them are one. Boxes are numbered only
  up to the first gap. An outgoing message has no gaps.
- "Mark a gap" types `__` at the cursor, or just after a selection, even one that no longer shows. Undo
  and redo treat it as typing.
- The dot before a gap in `U.N. __ Camp` is no PERIOD, though it is in "U.N. Camp". What comes next was
  missed, and a PERIOD that wasn't sent would leave a missed group out of the request.
- The script calls the sender, and ends with "over". In between comes the first of these that applies:
  1. The number or the count is blank: "say again message number", "say again group count", or both.
  2. The copy is empty, or has gaps that their count leaves no room for: "say again the whole text".
  3. It has gaps: a request for every group that a gap could hide, given their count, and for no other.
     Each unbroken run is a line, such as "say again groups two through one three".
  4. Otherwise: "I read back", the number, the precedence, any "deliver to", the copy's own count, and
     its groups between two breaks. If the counts differ, the page shows both.
- "They confirmed it" needs a number, no gap, and counts that agree. It belongs to the heading, to the
  letter, and to the count and the groups as they then stand, but not to how words are read. While any
  of those differs, or there's a gap, the message isn't received and the page says why. The operator
  can put them back, withdraw the confirmation, or confirm the message as it now is.
- The log says "Received", "To read back" if the message could be confirmed, or else "Incomplete". A
  message that was saved before the page took any is outgoing. Once it's edited, an older build of
  the page can't read it.

### Passing it on

- "Pass it on" opens a new outgoing message with a received one's text, precedence, "Deliver to" and
  word choices, under the next number. It's from the station that received it, with no To station and
  no read-back.
- While its groups are those that were received, its script says "relayed from" and the sender's name
  just before the count. Otherwise that line is left out, and the page says that the text was altered.
  A character in that name that can't be spoken is flagged, as in any station's.
- A blank sender gets no "relayed from" line, just as a blank station isn't called.
- Changing its "Deliver to" redirects it, and it keeps "relayed from".
- Changing or deleting either message doesn't touch the other.

### What must always hold

- A message is never shown as received, or passed on, unless it has no gap, has their count, and is
  just what they confirmed.
- If their count and all that was copied are right, a request for groups names every group that was
  missed.
- A message with "Deliver to" blank has just the script that it had before there was such a field.
- "Deliver to" never changes a message's groups.
- A read-back from under another heading gives no verdict until it's kept, or its groups are changed.
- "Read line by line" never hides part of the current line without saying so.
- "Mark a gap" never removes anything from a copy.

## Limits

**A read-back that's typed with cues can be taken wrongly.** Typing it as written avoids these.

- A wrong copy can be confirmed. "Figures one five seven" is 157 even if they wrote 15 SEVEN, and
  "figures one five two I spell tango whiskey oscar" is 15 TWO even if they wrote 152 TWO. The page
  doesn't ask for their count, which would show it.
- A right copy can be corrected if the message has a cue's words. With FIGURES, ONE and TWO in it,
  "figures one two" is those three groups and not 12. With INITIALS in it, "initials fema" is two.
- Lone digits or letters are only refused in a row, straight after their cue. "Figures one 5" is 1 and
  5, "figures 2 decimal 5" is three groups, and so is "I spell cots".
- "Initials mike" is the letter M.

**Other limits of a read-back:**

- If they wrote a stray INITIALS before a word, it's taken for the cue, and the copy is confirmed.
- If the message has a cue's word before lone digits or letters, a mistake in those is refused and not
  corrected, even when it's typed as written. So it is with "see figures 2 6" for "See figures 2 5".
- In capitals, the last dot of "5 P.M. TODAY" is a PERIOD, so a right copy of "5 p.m. today" is corrected.
- Any change of groups keeps a read-back for a new heading, even a stray letter that's then deleted.

**Some text is read in a way that may not be meant, with no flag.**

- A decimal point or a minus straight after a word is lost. "Morphine.5" has PERIOD 5, "temp−5" has DASH
  5, and "-5--10" is MINUS 5 DASH DASH 10.
- An arrow is a comparison, so "5 -> 10" is 5 DASH MORE THAN 10.
- A name that's all initials, such as "WHO", is read as a word. It has no box in which to overrule that,
  unless it's in the text too.
- An address is only known by its @ or its dot and two letters. So "a.b.c" is ABC, and "U.N.Camp" is U
  PERIOD N PERIOD CAMP. The copy `j.r.__@aid.org` starts with JR until its gap is filled.
- "N. º" with a space, and "R.N.º", still end in DEGREES.

**The page:**

- A group that was half heard, as in `1__`, counts as heard, so a request may leave it out.
- A saved message is split by today's rules. One that was confirmed while an address lost its dots, or
  while N.º was three groups, may need confirming again. If it was passed on, it counts as altered.
- "Try a garbled read-back" saves the example in the log, and the next message then takes its stations.
- "Write it as 15", "Clear the read-back" and "Try a garbled read-back" can't be undone, and nor can
  what was typed in that field before them. After another tab has changed a field, undo and redo there
  can garble it.
- "Read line by line" goes back to the top of a line when the window changes size. It's been tried in
  windows down to 320 by 200, and a lower one may have no room for the line.
- The release is a blank page if it's served from a subfolder.

## The rules, and what's proved

Three limits apply to every proof below.

- **They start from the groups, and not from what was typed.** Of splitting a text, only a least number
  is proved (`grouping.stet`): a group for each stretch between spaces or symbols, and for each such
  symbol. That leaves out `. , : / - '` and the sign in N° or N.°, so no proof stops one of those from being
  lost. The exact groups are only tested, as are the names of the marks, and the tidying of accents and
  of other scripts' digits.
- **They stop at a script's parts,** such as a cue, a word, a character or "which one". The English for
  those, such as "niner" or "the sixth", is only tested: against lists written by hand, and on a
  simulated station that hears only the words (`other_station.tests`). So are the message's number and
  the names in its heading, as they're said.
- **They don't cover the page.** It's only tested that its fields and buttons use these rules on the
  open message, and that it shows and saves their answers.

**The stated count equals the number of groups, and cues never add to it.** It's proved that a script
states the count just before the first break, that just that many lines come before the second, and
that each line gives exactly its own group (`script.stet`). A correction is proved to close with the
same count.

**Figures are read digit by digit.** It's proved that a group with a digit from 0 to 9 in it is said as
a cue and then each of its characters in order, whatever the operator chooses. No cue, word or
character to be read aloud has a numeral in it (`voice.stet`).

**A correction never relies on a repeated word without saying which one.** It's proved that a line
leaves out "which one" only if its word is in the message once and in their copy once. It's also proved
that a station which follows the lines ends up with exactly the message (`correction.stet`, with the
station in `listener.stet`), and that the page counts their copy's groups rightly.

Here "their copy" is what the page takes the read-back to say. If it takes that wrongly, the correction
can spoil a copy that was right. Resending the whole text would satisfy the proofs, so it's only tested
that fixes are short and use a neighboring word. The highlights, the numbers in the margin, and which
words are spelled are only tested too. Fixes start from a library's comparison, which is checked on
every call. If it's wrong, the whole text is resent.

**A copy is confirmed only if it's the message.** Part of this is proved (`message.stet`):

- A confirmed read-back can be taken to say the message's groups, in order. All that's left over is
  cues, and a word or its sound-alike just before its spelling (`transcript.stet`).
- A right copy that's typed as written is confirmed, under its own heading.
- A read-back in which the page finds doubtful words is refused. Any other is confirmed or corrected.
- There's no verdict while either text is blank, or the heading isn't the one that the read-back was
  typed or kept under. An edit keeps it for a new heading just if it changes both the groups that are
  typed and those that the page takes them to say.

It isn't proved that the page takes a read-back with cues as the other station meant it, and it doesn't
always: a wrong copy can be confirmed, and a right one corrected, as "Limits" says. Finding the
doubtful words, as in "figure five seven" or "figures 2 5", is only tested. So is taking "figures five
zero" as 50 and not 5 ZERO, or "initials fema" as FEMA. The proofs trust the lists of sound-alikes and
of letters' names.

**A message is received, or passed on, only as they confirmed it.** It's proved that a message is
received, and can be passed on, exactly when it has a number, no gap and their count, and its heading
and groups are those that were confirmed (`incoming.stet`). Confirming a complete message is proved to
make it received, confirming any other to do nothing, and withdrawing to take that away.

It's proved that "Pass it on" starts a message with the groups and "Deliver to" that were confirmed.
Its script says "relayed from", just before the count, exactly while it has those groups and a sender
to name (`script.stet`). The rest of its heading is only tested.

**"Deliver to" adds one line, and changes no group.** It's proved that changing it leaves a message's
groups, and a copy's gaps, as they were (`traffic.stet`). It's proved that a script has one "deliver
to" line, straight after the precedence, if the name has any groups, and otherwise has none
(`script.stet`). The same is proved of reading a copy back (`reply.stet`), though there it's only tested
that the name comes from "Deliver to". It's also only tested that a blank or spaces has no groups, and
that the heading's other lines keep their words.

**A request names every group that was missed.** This is proved so long as their count is right, each
gap hides one whole group or more, and the rest of the copy is right (`requests.stet`). So it doesn't
cover a group that was half heard, as in `1__`. It's also proved that a request names no group that a
gap couldn't hide, and gives each unbroken run a line, in order and digit by digit (`reply.stet`).

It's proved that a copy has a gap just if two underscores are in a row, that two gaps are never side by
side, and that a copy with none is split as any message is (`gaps.stet`). Where the gaps fall among the
groups is only tested. A box's number is proved (`cells.stet`), and its "2nd" is only tested.

**Reading a copy back states the copy's own count.** It's proved that the count is the number of groups
that are read between the two breaks (`reply.stet`). It's only tested that those are the copy's groups,
that the call and "over" go around them, and when the script reads back or asks for the number, the
count or the whole text.

**A new message gets a free number.** It's proved that the number isn't among those in use, unless all
9,999 are taken (`logbook.stet`). Finding the log's outgoing numbers is only tested.

**Rewriting a number word changes no other group.** This is checked on every call.

All else is only tested: the sound-alikes and other flags, the warning on a shared number, and the rest
of the log. So are an address's dots, on generated addresses, and the prompter's fit and "Mark a gap",
in Chromium. Sound-alikes come from an English list, `sound_alikes.txt`, which can't be complete, and
initials are a guess that the operator can overrule.

`test/offline.mjs` opens the built page in Chromium, and then reopens it with the server stalled and
with it gone. It also takes a message of 9,999 groups there, and passes it on. No other browser has
been tried, and printing has no test.

## The code

It's all in site/src, with each file's tests and styles beside it, and lemmas in site/src/proofs.

| | |
|-|-|
| Text to groups | `characters`, `grouping`, `group`, `hazards`, `number_words` |
| Groups to speech | `phonetics`, `voice`, `script` |
| Read-back to correction | `read_back`, `fixes`, `places`, `correction` |
| Taking a message | `gaps`, `cells`, `requests`, `reply` |
| What the claims are judged by, which never runs | `listener`, `transcript` |
| What's saved, and the page's state | `message`, `form`, `incoming`, `traffic`, `logbook`, `example`, `desk` |
| Views | `app`, and the rest |

The page uses Stet's look, icons, tabs, menus, dialogs, toasts and data table. It leaves out
extra/diff_view, which compares documents and files by its own alignment, since the highlights here
have to be the very fixes that are read aloud. It leaves out widgets/shortcuts too, since the only
keys are the prompter's, which need no palette or help sheet.
