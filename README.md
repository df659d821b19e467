# Stranded in a Foreign Port

This is a terminal game about working out a language. You've been put ashore with the ship's cat, in a port where nobody speaks yours. The locals say things and then do them, so you watch, write down your guesses and try sentences of your own. You win by talking your way to a supper, a bed and a ship home. Every voyage has a new vocabulary, word order and set of endings.

## Your first shells
You need a terminal of 80 by 24 or more. Build the game, and begin voyage 77 for the first time:

    stet build
    tmp/main --voyage 77

1. Press `Space` to close the help. The child says `loo`, and points at a plain shell.
2. Press `g`, type `shell` and press `Enter`. Your guess now appears beneath `loo` in every sentence.
3. Press `Space` four times, to watch four more scenes. In one, the child says `vape loo` and points at two shells. In the last, a priest says `wuhu loo monu-lu mei-wu wai puo-ik`, and is handed four blue ones.
4. Ask for two yourself. Press `s`, type `vape loo mei-wu wai puo-ik` and press `Enter`.

This appears, and the line at the bottom shows `2 plain shells` in your bag:

    You, to the child:                              @) @)
      vape  loo    mei-wu  wai  puo-ik
      ?     shell  ?-?     ?    ?-?
    The child hands two plain shells to you.

## How to play
The child gives shells to anyone, but the other locals have errands for you first. Watch all of a stall's scenes to hear its errand, fetch what it takes, and say that you'll do it. Then ask the cook for supper, the innkeeper for a bed, and the captain for passage, first for the cat and then for yourself. No mistake can strand you.

| Key | What it does |
|-|-|
| `1` to `7`, `←` `→` | Walk to a stall. |
| `Space` | Watch its next scene. After the last, the local tells you any errand. |
| `PgUp` `PgDn` | Scroll through the sentences that you've heard. |
| `Tab`, `↑` `↓` | Pick a word or ending, from the latest sentence or from the notebook. |
| `g` or `Enter` | Write down a guess at it. |
| `c` | Compare every sentence that has it. |
| `s`, `r` | Speak, or rework the last thing that you said. |
| `x` | Cross out the last thing that you said at this stall. |
| `n` | Write free notes. |
| `?`, `Esc`, `q` | Show the help, go back, or quit. |

### Speaking
You can say any word or ending that you've met. Type the start of its spelling or of your guess for it, or choose it with `↑` `↓`. `Space` or `Tab` adds it, `-` starts an ending, and `Enter` says the sentence. Use `←`, `→` and `Backspace` to mend it. `←` and `→` first add what you've typed, and don't move if it can't be added.

### Asking a question
Say a sentence with the word for "what" in place of its goods, "how many" in place of their number, or "what color" in place of their color. The answer is one word, under your question. You'll have to ask about two secret errands, and ask the captain the color of your ship. Three locals have a question for you too, and you reply with one word, or by naming goods.

### Crossing out
A sentence that you cross out goes, with its caption and any answer, from the stall's page and from comparing, and `r` passes over it. Press `x` again for the one before. This isn't an undo: your bag, your errands and your notebook stay as they are, and you can say the sentence again.

### Finer points of typing
You can type a guess of several words, such as "sea shell", whole. `Space` waits for the rest of it, and a second `Space` or `Tab` adds the choice at once. In a guess such as "I/me" or "show, hold up", each part will do, and you can leave off a final question mark.

With the guesses "take" and "take away", `Space` waits after "take" too. Type on to "away" for the second, or go on to your next word for the first. Guesses that overlap can still pick a piece that you didn't mean, so look before you press `Enter`. A spelling always works.

In a guess or the notes, Alt-B and Alt-F move by a word, and Alt-D deletes one. Alt and a letter never closes anything or runs a command. A terminal sends Alt as `Esc`, so `Esc` and another key within a twentieth of a second is taken as Alt and that key.

## Voyages and saves
    tmp/main                  # carries on with your latest voyage, or begins one
    tmp/main --new            # begins another, with a new language
    tmp/main --voyage 77      # begins voyage 77, or goes back to it

Each voyage is saved as you play, in a file such as `voyage-77.json` in `$XDG_DATA_HOME/stranded` or `~/.local/share/stranded`. `--folder DIR` keeps them elsewhere. Quit before you restore a backup, since a running game doesn't notice that its save was replaced or deleted, and saves over it.

The words are made up at random, and a new voyage keeps out some rude ones and slurs. That's a fixed list, which won't catch everything. A voyage that's already saved keeps its words, and one that was saved before there were questions plays on without them.

## What's proved, and what's only tested
The proofs are about the game's rules, and take a sentence as the words and endings that you chose. `stet prove --list-claims` lists them all.

**These things are proved.**
- **You're understood.** Under every grammar, a correct sentence or question is heard, acted on and recorded as just what it means. How any other is heard depends only on the grammar and its words, and nobody hears a noun, color, verb or person that you didn't say.
- **You can't be stranded.** From any game that can be played or opened, there's a way home by watching the scenes and saying only what you've met.
- **The port keeps its rules.** A local's next errand is done just when you say that you'll do it, with its goods in your bag unless it's a promise, or when you give the right reply to its question. Supper, a bed and passage come in that order. Your bag changes only by the goods that you named, and holds at most 2^56 of one item.
- **Trying is safe.** No sentence undoes a meal, a night's sleep, an errand or the cat's berth. A question, a refusal or a sentence that confuses a local costs you nothing.
- **You're told the truth.** Every answer that a local gives is true. The caption of a scene, or of a statement of yours whose goods were heard, names their number, color and noun.
- **Your records are kept.** Playing never changes the language or the town, or drops a word that you've met. Comparing finds just the sentences and answers that have the word, but for those crossed out. Crossing out takes only your latest sentence at that stall, and changes nothing else.
- **Keys do no harm.** Only `Enter` while you speak changes your bag, errands or needs, only `x` crosses out, and no key with Alt runs a command. This leaves out the boxes for guesses and notes.
- **A save reads back as the same game,** with its language and every note. Opening one only reads files, and a voyage isn't saved unless it opened.
- **No new language has a word on the list of rude ones,** and respelling one leaves every other word alone.

**These things are checked as the game runs.**
- A voyage's scenes are redrawn until each word and ending of a statement turns up at least twice, in a set of scenes that no other shares, and each noun is seen with a color.
- You can only say words and endings that you've met.
- A save is refused if it lacks a field, its parts disagree, a spelling can't be typed, or it could strand you. There's no checksum, so an edit that leaves a playable game, such as to a note, a spelling or your bag, isn't noticed.

**Everything else is only tested,** including these.
- Such scenes are always found, and they're enough to find the way home. A test player reads only the sentences and captions, works out the language, the secret errands and the ship, and gets home without a wrong sentence.
- An errand's words ask for that errand, and a caption says who did what to whom, whether it happened, and why not. A secret errand's words, a question's caption and the help give nothing away.
- Each kind of mistake is heard as it should be, a refusal gives the right reason, and a local repeats an errand or a question when they should.
- The screen, spelling and typing work as described, including when `Space` waits, what `x` and `r` do, and how a terminal's Alt is read. The game as a whole doesn't crash.
- A save reaches the disk whole and in time, through signals, a power cut, a failing disk and a second copy of the game. It then passes the check for missing fields. A refused save is reported, and nothing overwrites it.
- Older saves still open, and a number gives the voyage that it always has, but for rude words and what questions added. The right words are on the list of rude ones.

## The code
Everything is in src/. NOTES.md has the rules that must always hold, and the finer ones that this page leaves out.

| Modules | What they do |
|-|-|
| `meaning`, `grammar`, `hearing`, `lexicon`, `kept_out` | These are the language, and the spellings that it may not have. |
| `town`, `evidence`, `progress`, `asking` | These are the port and its rules. `progress_spec` and `progress_plain` are only for claims. |
| `game`, `journal` | These join the two into a voyage, and record it. |
| `story`, `explanation` | These put events, and at the end the language, into English. |
| `app`, `draft`, `search`, `waiting`, `ranking`, `guesses` | These handle keys. `waiting` decides when `Space` waits. |
| `view`, `harbor`, `passages`, `notebook`, `pages` | These draw the screen. |
| `saves`, `main` | These deal with the disk and the terminal. |
| `way_home` | This proves that you can't be stranded, and isn't part of the built game. |

A module's tests are beside it, in a .tests file of the same name. `speaking`, `crossing_out`, `edited_saves` and `old_voyages` test across modules, and `detective` and `reader` are test players that read only what you would. The tests share the helpers in `playing`, `player` and `glosses`. The scripts in test/ run the built game.
