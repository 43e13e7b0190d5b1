# Say Again

A message editor for relief radio operators. It counts a message's word groups, marks what could be
misheard, writes the exact script to read aloud, and turns a wrong read-back into a short correction:

> *correction word after **the second*** MILL *should read*
> CLINIC *I spell* Charlie Lima India November India Charlie

It's a web page with no server. Messages stay in the browser, and after one visit (over HTTPS, or on
the same machine) it opens without a network. It's written in Stet, whose pages are experimental.

## Using it

1. **Type the message.** Each group gets a numbered box. Sound-alikes are highlighted and spelled.
   Pick any word to have it said, spelled or read as initials, wherever it appears in that message.
2. **Read the script.** "Read line by line" shows it in large type, and Space goes on.
3. **Type their read-back,** as written ("200 cots.") or as said ("figures two zero zero cots
   period"). Read out the correction, and edit the read-back to what they say next, until it matches.

"Log" lists the saved messages. While it's empty, the page shows an example.

    stet run --watch    # serves the page, and needs Node 22.15 or later
    stet test           # a few of the tests need Chromium
    stet prove
    stet release        # writes the site to site/dist

## The procedure that it follows

The brief leaves these open. They borrow from radiogram practice, but aren't any one net's standard,
so agree on them with the other station.

- Only the text is counted, and not the number, the precedence or the stations.
- Punctuation is spelled out and counted, as PERIOD, COMMA, QUERY and so on, even at the very end.
- A sign between digits stays in its figure, so 2.5, 1,500 and 14:30 are one group each. So is .5.
- Case and accents are dropped, and U.N. is the initials UN. A single letter is read as an initial.
- A character with no spoken name, such as an emoji, is kept, counted and flagged.
- "Fifteen" and "15" are different groups, in a read-back too.
- In a read-back, a cue such as "figures" is taken as a plain word if the message has that word.
- The other station makes each fix before the next, so "the second MILL" counts from the start of
  their copy as it then stands.
- The whole text is said again if the copies have nothing in common, or if there are more than three
  fixes and that's shorter.

## The rules, and what's proved

**The stated count equals the number of groups, and cues never add to it.** It's proved that a
script states one count, that this is the number of groups it then reads, and that each of those
lines gives the listener exactly its own group (`script.stet`). A correction is proved to end with
that count too. Splitting the typed text into groups is only tested.

**Figures are read digit by digit.** It's proved that nothing with a digit from 0 to 9 in it can be
said as a word, whatever the operator chooses, and that such a group is a cue and then each of its
characters in order (`voice.stet`). The names of the characters, and turning other scripts' digits
into 0 to 9, are only tested.

**A correction never relies on a repeated word without saying which one.** It's proved that a fix
leaves out "which one" only if its word is in the message once and in the read-back once, and that a
listener who makes the fixes in order finds every place and ends up with exactly the message
(`fixes.stet`, `places.stet`). Naming a landmark is proved to keep its "which one". The rest of the
wording is only tested, against a simulated listener who has just the spoken words. That fixes are
short, and use a neighboring word when there is one, is only tested too. They start from
a library's comparison, which is checked on every call, and if it's wrong the whole text is resent.

It's also proved that a copy is only confirmed if its groups equal the message's. Working out that
copy from the typed read-back is only tested.

All else is only tested: the sound-alikes, the log, and everything that the page draws. Sound-alikes
come from an English list, `sound_alikes.txt`, which can't be complete, and initials are a guess that
the operator can overrule. Opening offline was tried by hand in Chromium.

## The code

It's all in site/src, with each file's tests and styles beside it.

| | |
|-|-|
| Text to groups | `characters`, `grouping`, `group`, `hazards`, `number_words` |
| Groups to speech | `phonetics`, `voice`, `script` |
| Read-back to correction | `read_back`, `fixes`, `places`, `correction` |
| What's saved, and the page's state | `message`, `logbook`, `example`, `desk` |
| Views | `app`, and the rest |

The page uses Stet's look, icons, tabs, menus, dialogs, toasts and data table. It leaves out
extra/diff_view, which compares documents and files by its own alignment, since the highlights here
have to be the very fixes that are read aloud. It leaves out widgets/shortcuts too, since the only
keys are the prompter's, which need no palette or help sheet.
