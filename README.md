# Say Again

Say Again is a message editor for relief radio operators, who pass requests by voice when phones are
down. It splits a message into groups that both stations can count, marks what could be misheard, and
writes the exact script to read aloud. If the other station reads the message back wrongly, it writes a
short correction. It also helps you take a message from another station, and pass that on.

It's a web page with no server. Messages stay in the browser, and after one visit (over HTTPS, or on
the same machine) it opens without a network. It's written in Stet, whose pages are experimental.

## Starting it

Run this in the project's folder, and open the address that it prints. It needs Stet, and Node 22.15
or later.

    stet run --watch

## Sending your first message

The page opens on an example. Press "New message", and type these:

| Field | What to type |
|-|-|
| From station | Relief 4 |
| To station | Base |
| Message | Send 15 cots to Mill school and 20 to Mill clinic |

Each group gets a numbered box, and the page writes this script. Read it aloud, and pause after each
line. Words such as "figures" and "I spell" are cues, which tell the other station what's coming.

    BASE
    this is RELIEF figure four
    message number one
    routine
    group count one one
    break
    SEND
    figures one five
    COTS
    TO I spell Tango Oscar
    MILL
    SCHOOL
    AND
    figures two zero
    TO I spell Tango Oscar
    MILL
    CLINIC
    break
    read back, over

Say that they mishear the last word. Press "Read-back", and type what they read:

    send 15 cots to mill school and 20 to mill creek

The page highlights the difference, and gives you this to say:

    correction word after the second MILL should read
    CLINIC I spell Charlie Lima India November India Charlie
    group count one one
    read back, over

Edit the read-back to what they say next. Once it ends in "clinic", the page says that their copy
matches, and you say "that is correct, over".

## What must always hold

The first three are from SPEC.md.

- The stated count equals the number of groups in the message, and spoken cues never add to it.
- Figures are read digit by digit.
- A correction never relies on a word that appears twice without saying which one.
- A read-back from under another heading gives no verdict until it's kept, or its groups are changed.
- A message is never shown as received, or passed on, unless it has no gap, has their count, and is
  just what they confirmed.
- If their count and all that was copied are right, a request for groups names every group that was
  missed.
- "Deliver to" never changes a message's groups.
- A blank "Deliver to" adds nothing to a script, and changes none of its lines.
- "Read line by line" never hides part of the current line without saying so.
- "Mark a gap" never removes anything from a copy.

## The procedure

This is the agreed procedure. It borrows from radiogram practice, but isn't any one net's standard, so
the other station has to know it too.

### Starting a message

- "New message" starts one that you'll send, and "Take a message" starts one that you'll copy. Both
  take the open message's stations, swapped if it goes the other way.
- The example shows while the log is empty, and neither button takes its stations then. Editing it, or
  pressing "Try a garbled read-back", saves it in the log, and it's then a message like any other.
- "Take a message" stays on an incoming message that has nothing but its stations.
- Incoming numbers never affect the next outgoing one.

### Filling in the heading

- The heading is the number, the precedence, the two stations and "Deliver to". Only the text is
  counted, and not the heading. A blank station isn't called.
- A number may be used again, since nets restart them. There's a warning beside Number, which blocks
  nothing, while another saved message of either direction has that number and the same From station.
  Capitals and spaces at the ends of its name don't count, and two blank stations are the same. A blank
  number is shared with nothing.
- "Deliver to" says who a message is meant for, if that isn't just the other station. It's optional,
  and nothing asks for it. It's blank in the example, and in each message that you start or take.
- The script that sends a message, and the one that reads a copy back, say "deliver to" and that name
  straight after the precedence, before any "relayed from". A name that's only spaces counts as blank.
  No request or correction has it, and it isn't typed with their read-back.
- "Deliver to" is read and flagged as a station's name is.

### Typing the text

- Case and accents are dropped, and U.N. is the initials UN. A single letter is read as an initial.
- Punctuation is spelled out and counted, as PERIOD, COMMA, QUERY and so on, even at the very end.
- The last dot of U.N. is also a PERIOD if a capital or a digit comes next, even in "U.N. Camp" or
  "U.S. Army".
- A sign between digits stays in its figure, so 2.5, 1,500 and 14:30 are one group each. So is .5.
- A fraction such as ½ is a group of its own.
- "Fifteen" and "15" are different groups, in a read-back too.
- A hyphen just before a figure is MINUS after a space, an opening bracket or quote, or a sign such
  as `/` or `=`. Any other that isn't between digits is DASH. The en dash – and the sign − count as
  hyphens.
- A lone N or n with º or ° straight after it, or with just a dot between them, is the one group NUMBER,
  and so is №. Any other degree sign is DEGREES, as in "45°N", or after the N of "45N" or "U.N".
- A stretch between spaces is taken for an address if it has an @, or a dot with two letters straight
  after it. Each of its dots is PERIOD, unless it's in a figure or in N.º, so "j.b@aid.org" starts J
  PERIOD B. That goes for copies, read-backs and names too.

### Checking what could be misheard

- Sound-alikes are highlighted and spelled. Pick any word's box to have it said, spelled or read as
  initials, wherever it appears in that message.
- A number word can be rewritten as a figure, but not beside another part of the same number, as in
  "twenty five", "two hundred and five" or "fifty-second", and not in "no one".
- "-5 cots" may be an item in a list, and the text can't settle that. So such a MINUS in the text is
  flagged, and a space after the hyphen makes it DASH. The word "minus" and the sign ± aren't flagged.
- A character with no spoken name, such as an emoji, is kept, counted and flagged. In a name it isn't
  counted, and its flag says which field has it.

### Reading a script aloud

- "Read line by line" shows a script in large type, and Space goes on.
- To show the whole of the current line, it leaves out the lines on either side if need be, and then
  shrinks the type, down to the browser's ordinary size.
- If the line still can't fit, the page says that there's more. It can then be scrolled, and Next and
  Back go through it a row at a time before they leave it.

### Typing their read-back

Type it as written ("200 cots.") or as said ("figures two zero zero cots period").

- "Figures 15" is two groups if the message has FIGURES. "Figures one five" is 15, unless the message
  has all three of those words. The other cues work in the same way.
- After "figures", "initials", "mixed group" or "I spell", a character's name joins the run unless it's
  spelled. A word that's followed by its own exact spelling is a group by itself.
- Only the cue's own kind of character counts, so "figure five hotel" is 5 HOTEL.
- "Initials" and the word after it are that one group, whatever its capitals, unless the message has
  INITIALS. A letter's name there is still its letter. The singular "initial" only takes a word that
  looks like initials, so "initial assessment" is two groups.
- "I spell" and its letters take the place of the word typed just before them, if they spell that word
  or a listed sound-alike of it. Otherwise they're one more group, so a name that was typed by ear has
  to be deleted once it's spelled differently.

A read-back that can be taken in two ways is refused, even a saved one. It gets neither a confirmation
nor a correction, and the log says "Read-back unclear". The page quotes the doubtful words, and asks for
them as written. A cue and its run that are all the message's own words are never in doubt, and nothing
is refused but these three kinds:

- A cue is followed by two or more lone digits or letters. "Figures 2 5" could be 25, or 2 and 5. The
  I of "I spell" and the X of "x-ray" aren't lone letters.
- "Figure" or "initial", in the singular, is followed by the names of two or more characters.
  "Figure five seven" could be 57 or 5 SEVEN.
- A character named after a cue comes straight before "I spell", and is a listed sound-alike of the
  word that's spelled. "Figures one five two I spell tango oscar" could be 15 TO or 152 TO.

### Correcting their copy

- The other station makes each fix before the next, so "the second MILL" counts from the start of
  their copy as it then stands.
- The whole text is resent if the copies have nothing in common, or if there are more than three fixes
  and that's shorter.

### Changing the heading after a read-back

- A read-back belongs to the heading that it was typed under, to the letter. While any part of that
  differs, the log says "Heading changed". You can clear the read-back, keep it for the new heading, or
  put the heading back.
- Editing it keeps it only if that changes its groups, which spaces, capitals and cues alone don't.

### Taking a message

Press "Take a message", and type their heading, their group count and your copy. Read the script, which
asks for what's missing, or else reads the message back. When they agree, press "They confirmed it".

- The number and the count start blank. Each is from 1 to 9999, and takes effect on Enter or on leaving
  its field.
- The copy is typed as written, so no word is taken for a cue. It's split and flagged like any message,
  but there's no offer to rewrite a number word, since the words are the other station's.
- The box of a repeated word, figure or mark shows which one it is, such as "2nd". That counts from the
  start of the copy as it stands, as a correction does.
- Type two or more underscores in a row where you missed something. That's a gap, which hides one group
  or more, and is never counted. It parts groups, and ends a stretch, as a space does. Gaps with no
  group between them are one. Boxes are numbered only up to the first gap. An outgoing message has no
  gaps.
- "Mark a gap" types `__` at the cursor, or just after a selection, even one that no longer shows. Undo
  and redo treat it as typing.
- The dot before a gap in `U.N. __ Camp` is no PERIOD, though it is in "U.N. Camp". What comes next was
  missed, and a PERIOD that wasn't sent would leave a missed group out of the request.
- The script calls the sender, and ends with "over". In between comes the first of these that applies:
  1. If the number or the count is blank, it says "say again message number", "say again group count",
     or both.
  2. If the copy is empty, or has gaps that their count leaves no room for, it says "say again the
     whole text".
  3. If it has gaps, it asks for every group that a gap could hide, given their count, and for no
     other. Each unbroken run is a line, such as "say again groups two through one three".
  4. Otherwise it says "I read back", the number, the precedence, any "deliver to", the copy's own
     count, and its groups between two breaks. If the counts differ, the page shows both.
- "They confirmed it" needs a number, no gap, and counts that agree, and makes the message received.
- A confirmation belongs to the heading, to the letter, and to the count and the groups as they then
  stand, but not to how words are read. While any of those differs, or there's a gap, the page says why
  the message isn't received. You can put them back, withdraw the confirmation, or confirm the message
  as it now is.

### Passing it on

- "Pass it on" opens a new outgoing message with a received one's text, precedence, "Deliver to" and
  word choices, under the next number. It's from the station that received it, with no To station and
  no read-back.
- While its groups are those that were received, its script says "relayed from" and the sender's name
  just before the count. Otherwise that line is left out, and the page says that the text was altered.
- The sender's name is flagged as a station's is. A blank sender gets no "relayed from" line.
- Changing its "Deliver to" redirects it, and it keeps "relayed from".
- Changing or deleting either message doesn't touch the other.

### Looking in the log

- "Log" lists the saved messages, with their direction and both stations. Each one's status and its
  Delete button are in view at any width from a phone's up, since below 960 pixels its rows are cards.
- An incoming message's status is "Received", "To read back" if it could be confirmed, or else
  "Incomplete".
- A message that was saved without a direction is outgoing, and one that was saved without "Deliver to"
  has it blank. A read-back that was saved without its heading belongs to the heading that its message
  was saved with.

## Limits

**A read-back that's typed with cues can be taken wrongly.** Typing it as written avoids these.

- A wrong copy can be confirmed. "Figures one five seven" is 157 even if they wrote 15 SEVEN, and
  "figures one five two I spell tango whiskey oscar" is 15 TWO even if they wrote 152 TWO. The page
  doesn't ask for their count, which would show it.
- A right copy can be corrected if the message has a cue's words. With FIGURES, ONE and TWO in it,
  "figures one two" is those three groups and not 12. With INITIALS in it, "initials fema" is two.
- Lone digits or letters are only refused in a row, straight after their cue. "Figures one 5" is 1 and
  5, "figures 2 decimal 5" is three groups, and so is "I spell cots".
- "Initials mike" is the letter M.

**A read-back has some other limits.**

- If they wrote a stray INITIALS before a word, it's taken for the cue, and the copy is confirmed.
- If the message has a cue's word before lone digits or letters, a mistake in those is refused and not
  corrected, even when it's typed as written. So it is with "see figures 2 6" for "See figures 2 5".
- In capitals, the last dot of "5 P.M. TODAY" is a PERIOD, so a right copy of "5 p.m. today" is corrected.
- Any change of groups keeps a read-back for a new heading, even a stray letter that's then deleted.

**Some text is read in a way that may not be meant, with no flag.**

- A decimal point or a minus straight after a word is lost. "Morphine.5" has PERIOD 5, "temp−5" has DASH
  5, and "-5--10" is MINUS 5 DASH DASH 10.
- An arrow is a comparison, so "5 -> 10" is 5 DASH MORE THAN 10.
- Initials are a guess, which you can overrule in a word's box. A name that's all initials, such as
  "WHO", is read as a word, and has no box unless it's in the text too.
- An address is only known by its @ or its dot and two letters. So "a.b.c" is ABC, and "U.N.Camp" is U
  PERIOD N PERIOD CAMP. The copy `j.r.__@aid.org` starts with JR until its gap is filled.
- "N. º" with a space, and "R.N.º", still end in DEGREES.
- Sound-alikes come from an English list, `sound_alikes.txt`, which can't be complete.

**The page has limits of its own.**

- A group that was half heard, as in `1__`, counts as heard, so a request may leave it out.
- A saved message is split by today's rules. One that was confirmed while an address lost its dots, or
  while N.º was three groups, may need confirming again. If it was passed on, it counts as altered.
- A build of the page that has no "Deliver to" loses it if it edits the message. One that can't take
  messages can't read any that this build has saved or edited.
- Since "Try a garbled read-back" saves the example, the next message takes its made-up stations.
- "Write it as 15", "Clear the read-back" and "Try a garbled read-back" can't be undone, and nor can
  what was typed in that field before them. After another tab has changed a field, undo and redo there
  can garble it.
- "Read line by line" goes back to the top of a line when the window changes size. It's been tried in
  windows down to 320 by 200, and a lower one may have no room for the line.
- The release is a blank page if it's served from a subfolder.
- No browser but Chromium has been tried, and printing has no test.

## What's proved, and what's only tested

A proof covers every input, but all of these stop in the same three places.

- **They start from the groups,** and not from what was typed.
- **They stop at a script's parts,** such as a cue or a character. The English for those, such as "niner"
  or "the sixth", is only tested, and so are the heading's number and names as they're said.
- **They don't cover the page.** It's only tested that it uses these rules, and shows and saves their
  answers.

**Splitting a text** (`grouping`, `gaps`, `cells`)

- *Proved:* There's at least a group for each stretch between spaces or symbols, and for each symbol
  other than `. , : / - '` and the sign in N° or N.°. A copy has a gap just if two underscores are in a
  row, two gaps are never side by side, and a copy with none is split as any message is. A box has the
  right number.
- *Only tested:* The groups are exactly the right ones, and none of `. , : / - '` is lost, even in an
  address. Marks have the right names, accents and other scripts' digits are tidied, gaps fall in the
  right places, and a box's "2nd" is right.

**The count and the figures** (`script`, `voice`)

- *Proved:* A script states the count just before the first break, just that many lines come before the
  second, and each gives exactly its own group. A correction closes with the same count. A group with a
  digit from 0 to 9 is a cue and then each of its characters, whatever the operator chooses. No cue,
  word or character to be read aloud has a numeral in it.
- *Only tested:* The right words are spelled.

**"Deliver to"** (`traffic`, `script`, `reply`)

- *Proved:* Changing it leaves the groups and the gaps alone. A script has one "deliver to" line,
  straight after the precedence, if the name has any groups, and otherwise none. So does a copy that's
  read back.
- *Only tested:* A copy's line takes its name from that field, spaces have no groups, and the heading's
  other lines keep their words.

**Judging a read-back** (`outgoing`, `read_back`)

- *Proved:* A confirmed read-back can be taken to say the message's groups in order, leaving only cues,
  and a word or its sound-alike just before its spelling. A right copy that's typed as written is
  confirmed under its own heading. One in which the page finds doubtful words is refused, and any other
  is confirmed or corrected. There's no verdict while either text is blank, or under another heading.
  An edit keeps it for a new heading just if it changes both the groups that are typed and those that
  the page takes them to say. These proofs trust the lists of sound-alikes and of letters' names.
- *Only tested:* The page finds the doubtful words, and takes cues as they were meant, such as "figures
  five zero" for 50. It doesn't always manage that, as "Limits" says.

**Corrections** (`correction`, `fixes`)

- *Proved:* A line leaves out "which one" only if its word is once in the message and once in their
  copy. A station that follows the lines ends up with exactly the message, and the page counts their
  copy rightly. Here "their copy" is what the page takes the read-back to say, so if that's wrong, a
  correction can spoil a right copy.
- *Only tested:* Fixes are short and use a neighboring word, which matters since resending the whole
  text would satisfy the proofs. The highlights and the numbers in the margin are right.

**Asking again, and reading a copy back** (`requests`, `reply`)

- *Proved:* A request names every group that was missed, so long as their count is right, each gap hides
  one whole group or more, and the rest of the copy is right. It names no group that a gap couldn't
  hide, and gives each unbroken run a line, in order and digit by digit. The count that's read back is
  the number of groups between the two breaks.
- *Only tested:* Those groups are the copy's, the call and "over" go around them, and the script picks
  rightly between reading back and asking for the number, the count or the whole text.

**Receiving, and passing on** (`incoming`, `script`, `logbook`)

- *Proved:* A message is received, and can be passed on, exactly when it has a number, no gap and their
  count, and the heading and groups that were confirmed. Confirming a complete message makes it
  received, confirming any other does nothing, and withdrawing takes that away. "Pass it on" keeps the
  confirmed groups and "Deliver to". Its script says "relayed from", just before the count, exactly
  while it has those groups and a sender to name. A new message's number isn't among those in use,
  unless all 9,999 are.
- *Only tested:* The rest of a relayed heading is right, and the log's outgoing numbers are all found.

**Two things are checked on every call.** Rewriting a number word changes no other group. Fixes start
from a library's comparison, and if that's wrong, the whole text is resent.

**Count all else as only tested,** including the flags, the warning on a shared number and the log. The
prompter's fit and "Mark a gap" are tested in Chromium.

## Working on the code

    stet test       # some tests need Chromium, and --scripts also runs test/offline.mjs
    stet prove
    stet release    # writes the site to site/dist

It's all in site/src, with each file's tests and styles beside it, and lemmas in site/src/proofs.

| Job | Files |
|-|-|
| Text to groups | `characters`, `grouping`, `group`, `hazards`, `number_words` |
| Groups to speech | `phonetics`, `voice`, `script` |
| Read-back to correction | `read_back`, `fixes`, `places`, `correction` |
| Taking a message | `gaps`, `cells`, `requests`, `reply` |
| A message, either way | `heading`, `form`, `outgoing`, `incoming`, `traffic` |
| What's saved, and the page's state | `saved_messages`, `logbook`, `example`, `desk` |
| What the claims are judged by, which never runs | `layout`, `listener`, `transcript` |
| Views | `app`, and the rest |

The tests share `operator.tests` for steps on the page, and `drawn.tests` for generated texts.
`other_station.tests` is a station that hears only the words. It and the files that the claims are
judged by repeat some of the code on purpose, so that one slip can't change both.

`test/offline.mjs` opens the built page in Chromium, and then reopens it with the server stalled and
with it gone. It also takes a message of 9,999 groups there, and passes it on.

The page uses Stet's look, icons, tabs, menus, dialogs, toasts and data table. It leaves out
extra/diff_view, which compares documents and files by its own alignment, since the highlights here
have to be the very fixes that are read aloud. It leaves out widgets/shortcuts too, since the only
keys are the prompter's, which need no palette or help sheet.
