# Stranded in a Foreign Port

A terminal game. You've been put ashore with the ship's cat in a port where nobody speaks your language. Watch the locals, keep notes, and talk your way to a supper, a bed and a ship home. Every voyage has a new vocabulary, word order and set of endings.

    The child, to the porter:                       @) @)
      vape  loo    monu-lu  mei-al  puo  wiu-ik
      two   shell  blue-?   give-?  me   cat-to
    The child hands two blue shells to the cat.

## Playing
It needs a terminal of 80 by 24 or more.

    stet build                # writes tmp/main
    tmp/main                  # carries on with your latest voyage, or begins one
    tmp/main --new            # begins another, with a new language
    tmp/main --voyage 77      # begins voyage 77, or goes back to it

| Key | What it does |
|-|-|
| `1` to `7`, `←` `→` | Walk to a stall. |
| `Space` | Watch its next scene. After the last, the local tells you any errand. |
| `Tab`, `↑` `↓` | Pick a word or ending, from the latest sentence or from the notebook. |
| `g` or `Enter` | Write down a guess. It appears beneath that word in every sentence. |
| `c` | Compare every sentence that has it. |
| `s`, `r` | Speak, or rework the last thing that you said. |
| `x` | Cross out the last thing that you said at this stall. It isn't an undo. |
| `n`, `?`, `q` | Free notes, help, quit. `PgUp` and `PgDn` scroll, and `Esc` goes back. |

Alt and a letter never closes anything or runs a command. In a guess or the notes, Alt-B and Alt-F move by a word, and Alt-D deletes one. A terminal sends Alt as `Esc`, so `Esc` and a letter or another key within a twentieth of a second is taken as Alt and that key.

To speak, type the start of a word's spelling or of your own guess for it, or choose it with `↑` `↓`. `Space` adds it, `-` starts an ending, `←` `→` and `Backspace` mend the sentence, and `Enter` says it. `←` and `→` first add what you've typed, and don't move if it can't be added. Begin by asking the child for shells.

A guess of several words, such as "sea shell", can be typed whole. `Space` waits for the rest of it, and a second `Space` or `Tab` adds the choice at once. In a guess such as "I/me" or "show, hold up", each part will do. With the guesses "take" and "take away", `Space` waits after "take" too. Type on to "away" for the second, or go on to your next word for the first. It never waits after a whole spelling, or once you've chosen with the arrows.

You can leave off a guess's final question mark. Unless you begin with a hyphen, a word's whole guess or part comes before any ending's, and doesn't wait for one. Guesses that overlap can still pick a piece that you didn't mean, so look before you press `Enter`. A spelling always works.

A sentence that you cross out goes, with its caption and any answer, from the stall's page and from comparing, and `r` passes over it. Press `x` again for the one before. Your bag, your errands and your notebook stay as they are, and you can say it again.

To ask a question, say a deed with "what" in place of its goods, "how many" in place of their number, or "what color" in place of their color. The answer is one word, under your question. You'll have to ask about two secret errands, and ask the captain the color of your ship. Three locals have a question for you too, which you answer with one word, or by naming goods. A voyage that was saved before there were questions plays on without them.

The words are made up at random, and a new voyage keeps out some rude ones and slurs. That's a fixed list, which won't catch everything. A voyage that's already saved keeps its words.

Each voyage is saved as you play, in a file of its own in `$XDG_DATA_HOME/stranded` or `~/.local/share/stranded`. `--folder DIR` keeps them elsewhere. A voyage's number is in its file's name, as in `voyage-77.json`. Quit before you restore a backup, since a running game doesn't notice it, and saves over it.

## What's checked
**Proved**

The proofs are about the game's rules, and take a sentence as the words and endings that you chose. Spelling and typing them, drawing the screen, and that the game as a whole doesn't crash are only tested. So are the boxes in which you type guesses and notes, which the rules about keys leave out.

Being understood
- Under every grammar, a sentence or question that's put as a local would put it is heard as just what it means, acted on as that, and recorded so in your journal.
- How any other sentence is heard depends only on the grammar and its words. Nobody hears a noun, color, verb or person that you didn't say, or misses the "not" in a request or offer that they understand.
- A sentence that confuses a local neither gains nor costs you anything. Nor does naming goods, a number or a color, unless it's the right answer to their question.
- A sentence with a question word, however right or wrong, never changes your bag, errands or needs, or the cat's berth.
- A local answers just the questions that fit their next errand, their wares or the ship home, and never the one that they've asked you. Every answer is true, and is given in the right word.
- The caption of a scene, or of a local's question, names the number, color and noun of its goods. So does that of a sentence of yours whose goods were heard, unless it's a question. There's no picture with any other errand, or with a question of yours. The rest of the wording is only tested.

Getting home
- A local's next errand is done just when you tell them that you'll do what it asks, with its goods in your bag unless it's a promise. A gift can be put as giving or as taking. That the local's own words ask for that same errand is only tested.
- If the errand is a question, it's done just when they hear the right noun, number or color, and no wrong noun with it. Where colors take an ending, a color said alone needs the one for that noun.
- Supper, a bed and passage come in that order, each just when you ask the right local for it once their errands are done. The cat's berth and yours both need the ship home, and the cat's comes first.
- Your bag changes only by the goods that you named. It gains them when you ask a stall whose errands are done for its own wares, other than beds and ships, and those never run out, though it holds at most 2^56 of one item. It loses them when you give them to the cat, or for an errand. However full it is, deciding and doing a deed can't crash.
- No sentence undoes a meal, a night's sleep, an errand or the cat's berth, and a refused one costs you nothing. No key changes any of those, or your bag, but `Enter` while you speak. No key with Alt runs a command. That the terminal's bytes are read as Alt is only tested.
- No mistake can strand you. From any game that can be played or opened, there's a way home by watching the scenes and then saying only words and endings that you've met. That you can find it, by working out the language, the secret errands and the ship, is only tested.

Your journal and notebook
- Playing never changes the language or the town. It never drops a word that you've met, or a sentence that you haven't crossed out. Walking, watching and speaking leave your guesses and notes alone.
- Comparing a word or ending finds just the sentences that have it, or whose answers do, and that aren't crossed out.
- Crossing out takes just the latest sentence that you said at that stall, if there's one left, and never a scene, a local's errand or question, or anything said elsewhere. No key but `x` crosses out, and never while you compare or type, or on the way home. That `x` does cross out, and what `r` then opens, are only tested.
- Crossing out changes nothing but the journal. Your bag stays the same, and so does how a local hears, answers and acts on your next sentence. When a local repeats their errand is only tested.
- A game always hangs together, counting what's crossed out. The notebook has just the journal's words and endings. The journal has only the town's scenes and errands, and your own sentences as they were heard, none of them empty. Every answer that you got in it is true, and it shows each need, berth and errand that you've seen to.

New words
- No newly made language has a word that's on the list of those kept out, and respelling one leaves every other spelling alone. That the list has the right words is only tested.

Saving
- The text that's saved for a game reads back as the same game, with its language and every note. That it then passes the check for missing fields is only tested.
- Opening a save only reads files, and a voyage isn't saved unless it opened. That nothing else touches a refused save, even a later `--new`, is only tested.

**Checked as the game runs**
- A voyage's scenes are redrawn until each word and ending of a statement turns up at least twice, in a set of scenes that no other shares, and each noun is seen with a color. That such scenes are ever found is only tested. Two more scenes are then added for each question word.
- You can only say words and endings that you've met.
- A save is refused if it lacks a field, doesn't hang together as above, has a spelling that can't be typed, or could strand you. There's no checksum, so an edit that leaves a game that could be played, such as to a note, a spelling or what's in your bag, isn't noticed.

**Only tested**
- That the scenes are enough. A test player that reads only the spelled sentences and the English captions works out generated languages and their question words, asks about the secret errands and the ship, answers the locals, and gets home without a wrong sentence.
- That a caption says who did what to whom, whether it happened, and why not. A test reads every form of answer, at every stall and stage of one voyage, back into the deed that was heard.
- How each kind of mistake is heard, and which reason a refusal gives.
- Which errands are secret or are questions, and that a question is put again after a wrong answer. That a secret errand's words, a question's caption and the help give nothing away.
- That a voyage's number gives the spellings, grammar, scenes, errands and ship that it did in earlier versions, but for rude words and what questions added.
- That the save reaches the disk whole and in time, through signals, Ctrl-Z, a power cut, a failing disk and a second copy of the game. That no save is overwritten by mistake, that the voyage you carry on with is one that was saved, and that saves from earlier versions still open, and play on without questions.
- What you're told when a save is refused. That a save with one number made extreme is refused, or plays on and opens again.
- The screen, its pictures, and the keys for the notebook and for speaking, including when `Space` waits. Tests draw overlapping guesses, and check that a spelled sentence comes out as it was typed, that a whole guess adds its piece once, and that no guess at an ending takes a word's place. Others draw words and arrows, and check that each word stays whole and where it was typed.

## The code
In src/, `meaning`, `grammar`, `hearing` and `lexicon` are the language, `town`, `evidence`, `progress` and `asking` are the port and its rules, and `game` joins them and the `journal` into a voyage. `story` puts events into English, `app` and `draft` handle keys, `guesses` matches typing to a guess, `view` and its helpers draw, and `saves` and `main` deal with the disk and the terminal. `way_home` is the proof that you can't be stranded, and isn't part of the built game.
