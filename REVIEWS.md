# Reviews

## 2027-01-07, at bb42605
One small bug. In ordinary play, no local responded wrongly, no note was lost and nobody was stranded. Examples are from voyage 77, with every scene watched.

### Tried
- The built game on an 80 by 24 terminal: a whole voyage, crossing out at every step and reopening, both old saves, resizing down to 1 by 1, odd pasted text, 1.4 MB of notes, a sentence of 4,000 words, and 72,000 random keys.
- Saves that were cut short, linked, replaced or deleted, a second game, four signals, Ctrl-Z, closing the terminal, and the smallest and largest voyage numbers.
- From throwaway callers: 400 voyages of garbled sentences, crossings out and saves that were read back, and 30,000 phrases typed with likely, overlapping guesses.

### Bug
1. **`Backspace` does nothing while you speak, on a terminal where that key sends Ctrl-H** (byte 8, as with `stty erase ^H`). Press `s`, type `loo lx`, and send that byte three times. That should empty the sentence, since README.md says that `Backspace` mends it, and the same key does erase in a guess and in the notes. But `loo lx` stays, `Enter` won't say it, and it's still there after `Esc` and `s`. Byte 127 works.

### For the owner to decide
I saw each of these. All but the last follow the rules in NOTES.md, or are gaps that it names.
1. **A backup that's restored during play is lost.** The next change saves over it, with no warning. And if the save is deleted and you quit with no further change, the game exits with 0 and the voyage is gone. Should it notice?
2. **Typing a guess can add a word that you didn't mean.** The sentence shows it before `Enter`, but nothing warns you.
   - With "take", "take the boat" and "fish", `take the fish` gives the words for "take the boat" and "fish". This is the open question in NOTES.md. The ticket can be read as wanting "take", since the longer guess wasn't typed through.
   - With "I/me" for `puo` and "-I" for `-al`, `give-I I` gives just `mei-al`. The second "I" is taken as the ending again, and vanishes.
   - With "what?" for `kipi` and "what color?" for `huwi`, as the captions write them, `what give-al` gives `huwi mei-al`. The question mark stops "what" from being a whole guess.
3. **A color can be mimed as right and called wrong.** The captain holds up two red fish, and asks their color. For `helu-lu`, which has the other class's ending, "The captain mimes red, and frowns: that's not the answer." A player may conclude that they misread the question. Should the caption point to the ending?
4. **The innkeeper agrees to a promise that doesn't count,** if it's made before her first errand is done. It has to be made again.
5. **A crossed-out sentence can come back.** Say `helu-le`, and press `r`, `Esc` and `x`. Both `r` and `s` still open `helu-le`, at any stall, so `s`, `loo` and `Enter` says `helu-le loo`. Should `x` drop a rework of the sentence that it crosses out?
6. **A save with two spellings swapped opens without a warning,** as another language, since there's no checksum.
7. **Alt and a letter counts as `Esc` and that letter.** In the notes, Alt-B (back a word, in a shell) closes them, and what you type next runs as commands. Typing `ox` then crossed out my latest sentence.
