# Stranded in a Foreign Port

A terminal game. You've been put ashore with the ship's cat in a port where nobody speaks your language. Watch the locals, keep notes, and talk your way to a supper, a bed and a ship home. Every voyage has a new vocabulary, word order and set of endings.

    The child, to the porter:                       @) @)
      vape  loo    monu-lu  mei-al  puo  wiu-ik
      two   shell  blue-?   give-?  me   cat-to
    The child hands two blue shells to the cat.

## Playing
It needs a terminal of 80 by 24 or more.

    stet build                # writes tmp/main
    tmp/main                  # carries on with your latest voyage, or begins one
    tmp/main --new            # begins another, with a new language
    tmp/main --voyage 77      # begins voyage 77, or goes back to it

| Key | What it does |
|-|-|
| `1` to `7`, `←` `→` | Walk to a stall. |
| `Space` | Watch its next scene. After the last, the local tells you any errand. |
| `Tab`, `↑` `↓` | Pick a word or ending, from the latest sentence or from the notebook. |
| `g` or `Enter` | Write down a guess. It appears beneath that word in every sentence. |
| `c` | Compare every sentence that has it. |
| `s`, `r` | Speak, or rework the last thing that you said. |
| `n`, `?`, `q` | Free notes, help, quit. `PgUp` and `PgDn` scroll, and `Esc` goes back. |

To speak, type the start of a word's spelling or of your own guess for it, or choose it with `↑` `↓`. `Space` adds it, `-` starts an ending, `←` `→` and `Backspace` mend the sentence, and `Enter` says it. Begin by asking the child for shells.

Each voyage is saved as you play, in a file of its own in `$XDG_DATA_HOME/stranded` or `~/.local/share/stranded`. `--folder DIR` keeps them elsewhere.

## What's checked
**Proved**
- Under every grammar, any meaning that's put into words as a local would put it is heard as just that meaning. Spelling those words and typing them in are only tested.
- Supper, a bed and passage come in that order. Each needs a request to the right local, whose errands are done, and passage needs the right ship and a berth for the cat.
- No sentence undoes a meal, a night's sleep, an errand or the cat's berth, and a refused one costs you nothing. A stall whose errands are done always adds just the shells, fish, eggs, lamps or coins that you ask it for to your bag.
- The JSON that's written for a game reads back as the same game, with its language and every note.

**Checked as the game runs**
- A voyage's scenes are redrawn until each word and ending turns up at least twice, in a set of scenes that no other shares, and each noun is seen with a color.
- You can only say words and endings that you've met.

**Only tested**
- That those scenes are enough. A test player that reads only the spelled sentences and the English captions works out generated languages and gets home without a wrong sentence.
- That you can still get home after any mistakes, and how each kind of mistake is heard.
- That the save reaches the disk, through signals, a power cut, a full disk and a second copy of the game.
- The screen, the keys, the notebook and comparing sentences.

## The code
In src/, `meaning`, `grammar`, `hearing` and `lexicon` are the language, `town`, `evidence` and `progress` are the port and its rules, and `game` joins them into a voyage. `story` puts events into English, `app` and `draft` handle keys, `view` and its helpers draw, and `saves` and `main` deal with the disk and the terminal.
