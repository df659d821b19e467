# Reviews

## 2027-01-07, second review, at 1a15cc6
One small bug, in mending a sentence. The code hasn't changed since the review below, so this one looked elsewhere. Examples are from voyage 77, with every scene watched, unless they name another.

### Tried
- The built game on an 80 by 24 terminal: mending and reworking with the arrows, the mouse, other terminals' key codes, `NO_COLOR`, guesses in Japanese, Hebrew and emoji, control characters in an edited save, a bag with all 20 kinds of goods, and the way home.
- A second voyage begun with `v`, and then resized, or ended by each of four signals. Both voyages kept their notes.
- About 30 ways to name or lay out the folder for saves, and moving or deleting it during play. The game that's printed when a save fails opens again, with its notes.
- From throwaway callers: voyages 0 to 1,000,000, none of which panicked, repeated a scene or took over 5 ms to generate. The test player that only watches got home in each of the first 5,000.

### Bug
1. **`←` drags the last word or ending that you typed along with the cursor,** unless `Space` or `Tab` has added it first. At the beach, press `s`, type `loo mei-wu wai puo-ik`, press `←` four times to get to the front, type the missing `vape`, and press `Enter`.
   - That should say `vape loo mei-wu wai puo-ik`, and get two shells. README.md says that the arrows mend the sentence, the key line calls them "move", and those keys do work if a space follows `-ik`.
   - Instead the box shows `-ikvape loo mei-wu wai puo` and "Nothing in your notebook is spelled or guessed like that", and nothing is said.
   - The scrambled sentence can also be said. `vili loo mua-lu`, `←` and `Enter` says `vili loo-lu mua`, and the child winces. `vili mua-lu loo`, `←` twice and `Enter` says `loo vili mua-lu`. The box does show the piece moving.

### For the owner to decide
I saw each of these.
1. **Some words are rude, or close to slurs,** though the generator has a list to keep such words out. Voyage 170 opens with `nigu` for "shell". Voyage 876 has `fago`, 933 has `puta`, and 23 has `hore`. Each of those is in 0.08% to 0.4% of voyages. Should more be kept out? That would change the language that some numbers give.
2. **An ending can be spelled like the obvious guess for another.** In voyage 46, `-to` means "the cat does it". With the guesses "cat" for `hoi` and "to" for `-ah`, typing `cat-to` gives `hoi-to`, with no warning. That follows rule 10 in NOTES.md, but "to" is the guess in README.md's own picture, and the English words that are kept out of a language include no endings.
3. **A missing file starts you afresh without a word.** If the latest voyage's save has been moved away, a plain run begins that voyage again with an empty notebook, and saves it under the old name. If it's `latest` that's missing, a new voyage begins, though the old save is there. No save is overwritten, but it looks as if the notes were lost. Should it say so?
4. **A save that's a link to another folder is refused,** as when you keep it with files that are synced. The first thing printed is advice to a programmer about package.stet and `Path.any_links`, and the game's own reason is "access is denied". NOTES.md wants technical detail last. Linking the whole folder works.
5. **`↑` and then `Enter` says a piece that isn't in the box.** Press `r`, `↑` and `Enter`, and the sentence is said with `-wu` on its end. Only the notebook showed that choice.
6. **`r` replaces a sentence that you've begun.** `Esc` keeps it while you look something up, but only `s` brings it back. After `r` it's gone.
7. **`PgUp` and the mouse wheel don't scroll long notes,** though README.md's line on the notes says that `PgUp` and `PgDn` scroll.

## 2027-01-07, at bb42605
One small bug. In ordinary play, no local responded wrongly, no note was lost and nobody was stranded. Examples are from voyage 77, with every scene watched.

### Tried
- The built game on an 80 by 24 terminal: a whole voyage, crossing out at every step and reopening, both old saves, resizing down to 1 by 1, odd pasted text, 1.4 MB of notes, a sentence of 4,000 words, and 72,000 random keys.
- Saves that were cut short, linked, replaced or deleted, a second game, four signals, Ctrl-Z, closing the terminal, and the smallest and largest voyage numbers.
- From throwaway callers: 400 voyages of garbled sentences, crossings out and saves that were read back, and 30,000 phrases typed with likely, overlapping guesses.

### Bug
1. **`Backspace` does nothing while you speak, on a terminal where that key sends Ctrl-H** (byte 8, as with `stty erase ^H`). Press `s`, type `loo lx`, and send that byte three times. That should empty the sentence, since README.md says that `Backspace` mends it, and the same key does erase in a guess and in the notes. But `loo lx` stays, `Enter` won't say it, and it's still there after `Esc` and `s`. Byte 127 works.

### For the owner to decide
I saw each of these. All but the last follow the rules in NOTES.md, or are gaps that it names.
1. **A backup that's restored during play is lost.** The next change saves over it, with no warning. And if the save is deleted and you quit with no further change, the game exits with 0 and the voyage is gone. Should it notice?
2. **Typing a guess can add a word that you didn't mean.** The sentence shows it before `Enter`, but nothing warns you.
   - With "take", "take the boat" and "fish", `take the fish` gives the words for "take the boat" and "fish". This is the open question in NOTES.md. The ticket can be read as wanting "take", since the longer guess wasn't typed through.
   - With "I/me" for `puo` and "-I" for `-al`, `give-I I` gives just `mei-al`. The second "I" is taken as the ending again, and vanishes.
   - With "what?" for `kipi` and "what color?" for `huwi`, as the captions write them, `what give-al` gives `huwi mei-al`. The question mark stops "what" from being a whole guess.
3. **A color can be mimed as right and called wrong.** The captain holds up two red fish, and asks their color. For `helu-lu`, which has the other class's ending, "The captain mimes red, and frowns: that's not the answer." A player may conclude that they misread the question. Should the caption point to the ending?
4. **The innkeeper agrees to a promise that doesn't count,** if it's made before her first errand is done. It has to be made again.
5. **A crossed-out sentence can come back.** Say `helu-le`, and press `r`, `Esc` and `x`. Both `r` and `s` still open `helu-le`, at any stall, so `s`, `loo` and `Enter` says `helu-le loo`. Should `x` drop a rework of the sentence that it crosses out?
6. **A save with two spellings swapped opens without a warning,** as another language, since there's no checksum.
7. **Alt and a letter counts as `Esc` and that letter.** In the notes, Alt-B (back a word, in a shell) closes them, and what you type next runs as commands. Typing `ox` then crossed out my latest sentence.
