# Notes

## Rules that must always hold
1. A correct sentence is understood as I meant it, even if no local has ever said it.
2. The same mistake is always misunderstood in the same way, by everybody.
3. I can work out every word, ending and rule that I need from scenes that I can watch.
4. Nothing that I say can strand me for good.
5. I only get home by talking my way there: supper, then a bed, then the right ship.
6. A saved game brings back the same language and every note, and nothing overwrites it by mistake.
7. I can only say words and endings that I've met, and comparing one shows every sentence that has it.
8. What I'm shown is what the local heard and did.
9. A sentence of words and endings that I've met, typed just as it's spelled, comes out as that sentence, whatever my guesses are.
10. A guess that I type whole adds its own word or ending, once, unless it or its first words are also a spelling or another piece's guess, or it has a hyphen inside it.
11. A save that's refused is left exactly as it was.

## Other rules

These spoil the game.

### The language
- A sentence names some goods, or is a deed: a doer, a verb, another person and goods. The people are I, you and the cat.
- One thing has no number word, and goods with no color word are plain ones, not ones of any color.
- Every language has a negative ending, and two or three of these: a plural, an ending on the person who isn't the doer, a verb ending for the doer, and a color ending for the noun's class.

### Mistakes
- A number or color on the wrong side of its noun goes unheard, and so does a color with the wrong class ending.
- Where there's a plural, a noun without it is one thing, and a plural with no number is two.
- Word order says who does it to whom, unless the language has an ending for that. A missing or conflicting ending of that kind, or on the verb, gets "who does it to whom?".
- In a sentence that's out of order or incomplete, only the goods are caught, and nothing changes hands.
- An ending on the wrong kind of word is repeated back. The order of a word's endings doesn't matter.

### The port
- You can't lose, and there's no clock.
- Guesses are confirmed only on the way home, when every word and ending that you've met is explained beside your guess.
- You start with one plain coin, which nobody wants.
- The child gives shells freely. Any other local will show their wares, but serves you only after their errands, and then for nothing and without limit.
- An errand needs its exact number and color. A gift that isn't the errand is handed back, but what's given to the cat is gone.
- "I take it from you" comes to the same as "you give it to me".
- The innkeeper's second errand is a promise, which you make by saying the negative sentence yourself. It only counts once the first is done. Before that she's seen to agree, but you have to say it again.
- Supper is any fish or eggs that the cook fries for you, and any single bed will do. The cat needs its passage before you can ask for yours.
- No scene has the sentences that ask for your supper, bed or passage.
- Walking, watching or speaking brings you back from scrolling up.
- A sentence that's heard again with the same result moves to the end of the journal, and isn't listed twice.

### Speaking
- A whole spelling outranks a guess, so that a sentence can always be typed as it's written. The arrows reach the guess.
- `Space` waits after whole words of a guess that has more words after them, even words from its middle. The screen goes on showing what you've typed, and the same choice.
- While it waits, a second `Space`, `Tab`, a hyphen or `Enter` adds the choice, and the last two then start an ending or say the sentence. `Backspace` takes back the space.
- If the next word doesn't carry on any such guess, the waiting choice is added once, and that word begins the next search. A word that's cut short carries it on, as in "sea sh", unless it's itself a spelling or a word of some guess.
- A part of a guess counts as a whole guess. If it's also all of another piece's guess, that piece comes first.
- A part adds its piece at once, and typing on through that same guess adds nothing more. So with the guess "take, take away", typing "take away" gives one word. `Tab` between them makes two searches.
- Capitals, extra spaces and spaces around "/" or "," don't matter in a guess, which is shown and saved as you wrote it. Type one space between its words, since a second adds the choice.
- A hyphen always starts an ending, even one at either end of a word's guess. A word takes each ending only once.

### Saving
- A change is saved within a quarter of a second, and on quitting, Ctrl-C, Ctrl-Z, closing the terminal, SIGTERM, SIGINT or SIGQUIT. A sentence that you haven't said yet isn't saved.
- A voyage becomes your latest when it's first saved in a run, so one that never starts doesn't.
- A save that fails is shown and tried again. If it still fails at the end, the game is printed and the exit code is 1.
- A damaged save is reported and left alone. That includes one whose parts disagree, that has a sentence with no words, or that lacks a field other than the color of some goods, which plain ones don't have.
- A refusal names the file, says that it's damaged or can't be read and was left alone, and says what `--new` and `--voyage N` do. Any technical detail comes last, and the exit code is 1. The same goes for the record of your latest voyage.
- Saves have no checksum. You can edit your own notes, but swapped spellings or a color that's lost from the bag open without a warning.
- A save that's replaced or deleted during play isn't noticed, and the game writes its own at the next change.
- There's no list of voyages.
- A second game on the same folder is refused.
