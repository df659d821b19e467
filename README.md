# Stranded in a Foreign Port

A terminal game. You've been put ashore with the ship's cat in a port where nobody speaks your language. Watch the locals, keep notes, and talk your way to a supper, a bed and a ship home. Every voyage has a new vocabulary, word order and set of endings.

    The child, to the porter:                       @) @)
      vape  loo    monu-lu  mei-al  puo  wiu-ik
      two   shell  blue-?   give-?  me   cat-to
    The child hands two blue shells to the cat.

## Playing
It needs a terminal of 80 by 24 or more.

    stet build                # writes tmp/main
    tmp/main                  # carries on with your latest voyage, or begins one
    tmp/main --new            # begins another, with a new language
    tmp/main --voyage 77      # begins voyage 77, or goes back to it

| Key | What it does |
|-|-|
| `1` to `7`, `←` `→` | Walk to a stall. |
| `Space` | Watch its next scene. After the last, the local tells you any errand. |
| `Tab`, `↑` `↓` | Pick a word or ending, from the latest sentence or from the notebook. |
| `g` or `Enter` | Write down a guess. It appears beneath that word in every sentence. |
| `c` | Compare every sentence that has it. |
| `s`, `r` | Speak, or rework the last thing that you said. |
| `x` | Cross out the last thing that you said at this stall. It isn't an undo. |
| `n`, `?`, `q` | Free notes, help, quit. `PgUp` and `PgDn` scroll, and `Esc` goes back. |

To speak, type the start of a word's spelling or of your own guess for it, or choose it with `↑` `↓`. `Space` adds it, `-` starts an ending, `←` `→` and `Backspace` mend the sentence, and `Enter` says it. Begin by asking the child for shells.

A guess of several words, such as "sea shell", can be typed whole. `Space` waits for the rest of it, and a second `Space` or `Tab` adds the choice at once. In a guess such as "I/me" or "show, hold up", each part will do. With the guesses "take" and "take away", `Space` waits after "take" too. Type on to "away" for the second, or go on to your next word for the first. It never waits after a whole spelling, or once you've chosen with the arrows.

A sentence that you cross out goes, with its caption and any answer, from the stall's page and from comparing, and `r` passes over it. Press `x` again for the one before. Your bag, your errands and your notebook stay as they are, and you can say it again.

To ask a question, say a deed with "what" in place of its goods, "how many" in place of their number, or "what color" in place of their color. The answer is one word, under your question. You'll have to ask about two secret errands, and ask the captain the color of your ship. Three locals have a question for you too, which you answer with one word, or by naming goods. A voyage that was saved before there were questions plays on without them.

Each voyage is saved as you play, in a file of its own in `$XDG_DATA_HOME/stranded` or `~/.local/share/stranded`. `--folder DIR` keeps them elsewhere. A voyage's number is in its file's name, as in `voyage-77.json`. Quit before you restore a backup, since a running game doesn't notice it, and saves over it.

## What's checked
**Proved**

These cover every call that returns. That none panics is only tested.
- Under every grammar, a sentence or question that's put as a local would put it is heard as just what it means, acted on as that, and recorded so in your journal. The proof starts from the chosen words and endings. Spelling them and typing them in are only tested.
- How any other sentence is heard depends only on the grammar and its words. Nobody hears a noun, color, verb or person that you didn't say, or misses the verb's negative ending in a deed that they understand. A sentence that confuses them neither gains nor costs you anything. Nor does naming goods, a number or a color, unless it's the right answer to their question.
- A sentence with a question word, however right or wrong, never changes your bag, errands or needs, or the cat's berth.
- A local answers just the questions that fit their next errand, their wares or the ship home, and never their own. Every answer is true, and its word means just that.
- A local's next errand is done just when you say to them the sentence that it asks for, with its goods in your bag unless it's a promise. A gift can be put as giving or as taking. If the errand is a question, it's done just when what was asked about, and any noun that you say, are heard as they are.
- Supper, a bed and passage come in that order, each just when you ask the right local for it once their errands are done. The cat's berth and yours both need the ship home, and the cat's comes first.
- Your bag changes only by the goods that you named. It gains them when you ask a stall whose errands are done for its own wares, which never run out. It loses them when you give them to the cat, or for an errand.
- No sentence undoes a meal, a night's sleep, an errand or the cat's berth, and a refused one costs you nothing. No key but `Enter`, while you speak, changes any of those.
- No mistake can strand you. From any game that can be played or opened, watching the scenes and then saying only words and endings that you've met gets you home. The proof's player knows the language, the secret errands and the ship, so finding those out is only tested.
- The caption of a scene, of a local's question, or of any sentence of yours whose goods were heard, names the number, color and noun of those goods. There's no picture with any other errand, or with a question of yours. The rest of the wording, and drawing it, are only tested.
- Playing never changes the language or the town, or drops a word that you've met, or a sentence that you haven't crossed out. Walking, watching and speaking leave your guesses and notes alone. Comparing a piece finds just the journal's sentences that have it, or whose answers do, and that aren't crossed out.
- Crossing out takes just the latest sentence that you said at that stall, if there's one left, and never a scene, a local's errand or question, or anything said elsewhere. It changes nothing but the journal, so your bag, and what a local makes of your next sentence and does about it, stay the same. No key but `x` crosses out, and never while you compare or type, or on the way home. That `x` does, and what `r` then opens, are only tested.
- A game always hangs together. Counting what's crossed out, every sentence has a word, its notebook has just the journal's words, its journal has only the town's scenes and errands and what your words were heard as, every answer that you were given in it is true, and it shows each need, berth and errand that you've seen to.
- The JSON that's written for a game decodes to the same game, with its language and every note. That it then passes the check for missing fields is only tested.
- Opening a save only reads files, and a voyage isn't saved unless it opened. That nothing else touches a refused save, even a later `--new`, is only tested.

**Checked as the game runs**
- A voyage's scenes are redrawn until each word and ending of a statement turns up at least twice, in a set of scenes that no other shares, and each noun is seen with a color. That such scenes are ever found is only tested. Two more scenes are then added for each question word.
- You can only say words and endings that you've met.
- A save is refused if it lacks a field, doesn't hang together as above, has a spelling that can't be typed, or could strand you. There's no checksum, so an edit that leaves a game that could be played, such as to a note, a spelling or what's in your bag, isn't noticed.

**Only tested**
- That the scenes are enough. A test player that reads only the spelled sentences and the English captions works out generated languages and their question words, asks about the secret errands and the ship, answers the locals, and gets home without a wrong sentence.
- That a caption says who did what to whom, whether it happened, and why not. A test reads every form of answer, at every stall and stage of one voyage, back into the deed that was heard.
- How each kind of mistake is heard, and which reason a refusal gives.
- Which errands are secret or are questions, and that a question is put again after a wrong answer. That a secret errand's words, a question's caption and the help give nothing away.
- That a voyage's number gives the spellings, grammar, errand goods and ship that it did before there were questions.
- That the save reaches the disk whole and in time, through signals, Ctrl-Z, a power cut, a failing disk and a second copy of the game. That no save is overwritten by mistake, that the voyage you carry on with is one that was saved, and that saves from earlier versions still open, and play on without questions.
- What you're told when a save is refused.
- The screen, its pictures, and the keys for the notebook and for speaking, including when `Space` waits. Tests draw overlapping guesses, and check that a spelled sentence comes out as it was typed, and that a whole guess adds its piece once.

## The code
In src/, `meaning`, `grammar`, `hearing` and `lexicon` are the language, `town`, `evidence`, `progress` and `asking` are the port and its rules, and `game` joins them and the `journal` into a voyage. `story` puts events into English, `app` and `draft` handle keys, `guesses` matches typing to a guess, `view` and its helpers draw, and `saves` and `main` deal with the disk and the terminal. `way_home` is the proof that you can't be stranded, and isn't part of the built game.
