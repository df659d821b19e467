# Notes

## Rules that must always hold
1. A correct sentence is understood as I meant it, even if no local has ever said it.
2. The same mistake is always misunderstood in the same way, by everybody.
3. I can work out every word, ending and rule that I need from scenes that I can watch.
4. Nothing that I say can strand me for good.
5. I only get home by talking my way there: supper, then a bed, then the right ship.
6. A saved game brings back the same language and every note, and nothing overwrites it by mistake.
7. I can only say words and endings that I've met, and comparing one shows every sentence that has it, but for those that I've crossed out.
8. What I'm shown is what the local heard and did.
9. A sentence of words and endings that I've met, typed just as it's spelled, comes out as that sentence, whatever my guesses are.
10. A guess that I type whole, with or without its final question mark, adds its own word or ending, once, unless it or its first words are a spelling, it or its first parts are also another piece's guess, it has a hyphen inside it, or I type on into a longer guess. An ending's also needs its hyphen if its first words are a word's guess.
11. A save that's refused is left exactly as it was.
12. A sentence with a question word, however right or wrong, never changes my bag, errands or needs, or the cat's berth.
13. Every answer that a local gives is true.
14. I can work out the question words from scenes, and then get home without guessing.
15. Crossing out takes at most one sentence off the page, and never a scene, a local's errand or question, or anything said at another stall.
16. Crossing out never changes my bag, or how a local responds to what I say next.
17. `←` and `→` never take an ending off its word, or change the order of the words that I've typed.
18. No new voyage has a word that's on the list of rude ones.
19. A voyage's number gives the voyage that it always has, but for the spellings of such words.

## Other rules

These spoil the game.

### The language
- A sentence names some goods, or is a deed: a doer, a verb, another person and goods. The people are I, you and the cat.
- A question is a deed with exactly one of "what", "how many" and "what color". "What" stands alone for all the goods, "how many" goes where a number does, and "what color" goes where a color does, with the same class ending.
- In a question, a number or color that isn't heard is left open, and the plural doesn't matter.
- A number or color said alone is mimed, with no picture. Where colors take a class ending, it needs just one, of either class.
- One thing has no number word, and goods with no color word are plain ones, not ones of any color.
- Every language has a negative ending, and two or three of these: a plural, an ending on the person who isn't the doer, a verb ending for the doer, and a color ending for the noun's class.
- No word of a new voyage begins with `nig`, `neg`, `fag`, `fuk`, `kyk` or `dyk`, or is `hore`, `pedo`, `puta` or `puto`. Nor is it one of the plain English or rude words that src/lexicon.stet lists as `english`.

### Mistakes
- A number or color on the wrong side of its noun goes unheard, and so does a color with the wrong class ending.
- Where there's a plural, a noun without it is one thing, and a plural with no number is two.
- Word order says who does it to whom, unless the language has an ending for that. A missing or conflicting ending of that kind, or on the verb, gets "who does it to whom?".
- In a sentence that's out of order or incomplete, only the goods are caught, and nothing changes hands.
- An ending on the wrong kind of word is repeated back. The order of a word's endings doesn't matter. "What" and "how many" take no endings.
- Any other faulty sentence with a question word is seen to be a question that wasn't followed, and no goods are caught. An odd ending or unclear roles come first, even if the question word is also on the wrong side of its noun.

### The port
- You can't lose, and there's no clock.
- Guesses are confirmed only on the way home, when every word and ending that you've met is explained beside your guess.
- You start with one plain coin, which nobody wants.
- A bag that's too long for its line wraps between items, and never inside one.
- The child gives shells freely. Any other local will show their wares, but serves you only after their errands, and then for nothing and without limit. But a bag can't count past 2^56 of one item, which only an edited save comes near. A request that would go past that is refused, and the caption says that the bag can't hold any more.
- An errand needs its exact number and color. A gift that isn't the errand is handed back, but what's given to the cat is gone.
- "I take it from you" comes to the same as "you give it to me".
- The innkeeper's second errand is a promise, which you make by saying the negative sentence yourself. It only counts once the first is done. Before that she's seen to agree, but you have to say it again.
- Supper is any fish or eggs that the cook fries for you, and any single bed will do. The cat needs its passage before you can ask for yours.
- No scene has the sentences that ask for your supper, bed or passage.
- Walking, watching, speaking or crossing out brings you back from scrolling up.
- A sentence that's heard again with the same result moves to the end of the journal, and isn't listed twice.

### Crossing out
- Any sentence of yours can be crossed out, even one that did an errand or met a need, which stays done.
- A word that you met only in a crossed-out answer stays in your notebook, with its guess, and can still be said. Comparing it shows no sentences.
- The same words with two different results are two sentences, and are crossed out one at a time.
- With nothing to cross out, `x` doesn't even bring you back from scrolling up.
- A sentence that you've begun and not said is left alone, even if `r` began it. With nothing to rework, `r` opens that, as `s` does.
- A crossed-out sentence is still in the save, marked as such, and is checked like any other. Versions from before crossing out refuse a save that has one.

### Questions
- Six scenes show questions, two of each kind, after their stalls' other scenes. Their captions give the whole deed, and say which kind of question was asked about it.
- A local answers a question that fits their next errand, put from your side, as giving or as taking. Whatever else is heard in it has to match, including a "not". The errand needn't be secret, and you needn't have heard it.
- At any time, the captain answers "you row me out to what color ship?", or the same for the cat. Neither the help nor the line that says what you need gives that color, even once you've asked.
- "You give me what?", or "I take what from you?", gets the local's wares, even before they'll serve you, unless those are beds or ships.
- An answer is one word: the noun, with no plural, or the number, or the color with its noun's class ending. It's shown under your question, and you've then met it. The caption says what you were taken to ask, and neither translates nor pictures the answer.
- Any other question is seen to be understood, and has no answer. So is "how many" about one thing.
- Two errands that need goods are secret, and never the fishwife's. The local says it with "what" for its goods, even after you've asked. The right sentence does it, even by luck.
- Three locals, never the child, have a question as their last errand, one of each kind. They hold up two to four colored goods, which are never beds, ships or their own wares, and ask about "I show you …". They won't answer it for you.
- You answer with one word, or by naming goods, and never with a deed. It's right if the part that was asked about, and the noun if you say one, are heard as they are. For "what", that part is just the noun. A lone color needs that noun's class ending.
- A wrong answer is mimed and costs nothing, and the question is put again. A sentence that confuses them isn't an answer.
- A voyage that was saved before there were questions has none. A lone number or color makes nothing there, and you're told the color of your ship.

### Speaking
- A whole spelling outranks a guess, so that a sentence can always be typed as it's written. The arrows reach the guess.
- `Space` waits after whole words of a guess that has more words after them, even words from its middle. The screen goes on showing what you've typed, and the same choice.
- It also waits after a whole guess or part that's the first words of another piece's guess or part, with that shorter one as the choice. But a word's never waits for an ending's, or carries on into one. Words from the middle of a guess don't count here, and nor does a part that's just the same, so "I" doesn't wait for "I/me".
- If you then type on through the longer guess, only its piece is added. If you leave it unfinished after whole words, and the word after the shorter guess is a spelling or a word of some other guess, the shorter one's piece is added, and that word begins the next search. Otherwise what you typed stands for the longer guess, as "take the" does for "take the boat".
- While it waits, a second `Space`, `Tab`, a hyphen or `Enter` adds the choice, and the last two then start an ending or say the sentence. `Backspace` takes back the space.
- If the next word doesn't carry on any such guess, the waiting choice is added once, and that word begins the next search. A word that's cut short carries it on, as in "sea sh", unless it's itself a spelling or a word of some guess.
- A part of a guess counts as a whole guess, and so does either without its final question mark. Where several fit, words come before endings, then all of a guess before a part, and then one that's typed exactly before one that lacks its question mark.
- Unless `Space` waits for another piece's guess, a part adds its piece at once, and typing on through that same guess adds nothing more. So with the guess "take, take away", typing "take away" gives one word. `Tab` between them makes two searches.
- Capitals, extra spaces and spaces around "/" or "," don't matter in a guess, which is shown and saved as you wrote it. Type one space between its words, since a second adds the choice.
- `←` and `→` first add just what `Tab` would, even a piece that you chose only with `↑` `↓`, and even at the end of the sentence, where they can't move.
- Ctrl-H does just what `Backspace` does, since some terminals send it for that key.
- A hyphen always starts an ending, even one at either end of a word's guess. A word takes each ending only once.

### Saving
- A change is saved within a quarter of a second, and on quitting, Ctrl-C, Ctrl-Z, closing the terminal, SIGTERM, SIGINT or SIGQUIT. A sentence that you haven't said yet isn't saved.
- A voyage becomes your latest when it's first saved in a run, so one that never starts doesn't.
- A save that fails is shown and tried again. If it still fails at the end, the game is printed and the exit code is 1.
- A damaged save is reported and left alone. That includes one whose parts disagree, that has a sentence with no words, or that lacks a field other than the color of some goods, which plain ones don't have. A voyage from before questions needs no fields for them.
- A refusal names the file, says that it's damaged or can't be read and was left alone, and says what `--new` and `--voyage N` do. Any technical detail comes last, and the exit code is 1. The same goes for the record of your latest voyage.
- Saves have no checksum. You can edit your own notes, but swapped spellings or a color that's lost from the bag open without a warning.
- A save that's replaced or deleted during play isn't noticed, and the game writes its own at the next change.
- There's no list of voyages.
- A second game on the same folder is refused.
