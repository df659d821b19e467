# Notes

## Rules that must always hold
1. A correct sentence is understood as I meant it, even if no local has ever said it.
2. The same mistake is always misunderstood in the same way, by everybody.
3. I can work out every word, ending and rule that I need, including the question words, from scenes that I can watch, and then get home without guessing.
4. Nothing that I say can strand me for good.
5. I only get home by talking my way there: supper, then a bed, then the right ship.
6. What I'm shown is what the local heard and did, and every answer that a local gives is true.
7. A sentence with a question word, however right or wrong, never changes my bag, errands or needs, or the cat's berth.
8. I can only say words and endings that I've met, and comparing one shows every sentence that has it, but for those that I've crossed out.
9. A sentence of words and endings that I've met, typed just as it's spelled, comes out as that sentence, whatever my guesses are.
10. A guess or a part of one that I type whole, with or without its final question mark, adds its own word or ending, once, unless it or its first words are a spelling, it or its first parts are also another piece's guess, it has a hyphen inside it, or I type on into a longer guess. An ending's also needs its hyphen if its first words are a word's guess.
11. `←` and `→` never take an ending off its word, or change the order of the words that I've typed.
12. Crossing out takes at most one sentence off the page, and never a scene, a local's errand or question, or anything said at another stall. It never changes my bag, or how a local responds to what I say next.
13. A saved game brings back the same language and every note. Nothing overwrites it by mistake, and one that's refused is left exactly as it was.
14. No new voyage has a word, or the beginning of one, that src/kept_out.stet lists. But for the spellings of such words, a voyage's number gives the voyage that it always has.

## Other rules

These spoil the game.

### The language
- A sentence names some goods, or is a deed: a doer, a verb, another person and goods. The people are I, you and the cat.
- A question is a deed with exactly one question word. "What" stands alone for all the goods, and "what color" takes a color's class ending. A number or color that isn't heard in it is left open, and the plural doesn't matter.
- A number or color said alone is mimed, with no picture. Where colors take a class ending, it needs just one, of either class.
- One thing has no number word, and goods with no color word are plain ones, not ones of any color.
- Every language has a negative ending, and two or three of these: a plural, an ending on the person who isn't the doer, a verb ending for the doer, and a color ending for the noun's class.

### Mistakes
- A number or color on the wrong side of its noun goes unheard, and so does a color with the wrong class ending.
- Where there's a plural, a noun without it is one thing, and a plural with no number is two.
- Word order says who does it to whom, unless the language has an ending for that. A missing or conflicting ending of that kind, or on the verb, gets "who does it to whom?".
- In a sentence that's out of order or incomplete, only the goods are caught.
- An ending on the wrong kind of word is repeated back. The order of a word's endings doesn't matter. "What" and "how many" take no endings.
- Any other faulty sentence with a question word is seen to be a question that wasn't followed, and no goods are caught. An odd ending or unclear roles come first, even if the question word is also on the wrong side of its noun.

### The port
- There's no clock. You start with one plain coin, which nobody wants.
- Any local will show their wares. Once their errands are done, they serve you for nothing and without limit. A request that would take your bag past its limit is refused, and the caption says that it can't hold any more.
- An errand needs its exact number and color. A gift that isn't the errand is handed back, but what's given to the cat is gone.
- "I take it from you" comes to the same as "you give it to me".
- The innkeeper's second errand is a promise, which you make by saying the negative sentence yourself. Before her first is done, she's seen to agree, but you have to say it again.
- Supper is any fish or eggs that the cook fries for you, and any single bed will do. Both you and the cat need the ship home.
- No scene has the sentences that ask for your supper, bed or passage.
- Guesses are confirmed only on the way home, when every word and ending that you've met is explained beside your guess.

### Questions
- Six scenes show questions, two of each kind, after their stalls' other scenes. Their captions give the whole deed, and say which kind of question was asked about it.
- A local answers a question that fits their next errand, put from your side, as giving or as taking. Whatever else is heard in it has to match, including a "not". The errand needn't be secret, and you needn't have heard it.
- At any time, the captain answers "you row me out to what color ship?", or the same for the cat. Neither the help nor the line that says what you need gives that color, even once you've asked.
- "You give me what?" gets the local's wares, even before they'll serve you, unless those are beds or ships.
- An answer is the noun, with no plural, or the number, or the color with its noun's class ending, and you've then met it. The caption says what you were taken to ask, and neither translates nor pictures the answer.
- Any other question is seen to be understood, and has no answer. So is "how many" about one thing.
- A secret errand needs goods, and is never the fishwife's. The local says it with "what" for its goods, even after you've asked. The right sentence does it, even by luck.
- The three locals' questions are one of each kind, come as their last errands, and are never the child's. They hold up two to four colored goods, which are never beds, ships or their own wares, and ask about "I show you …". They won't answer it for you. No other errand has a picture.
- A reply is right if the part that was asked about, and the noun if you say one, are heard as they are. For "what", that part is just the noun. A lone color needs that noun's class ending.
- A wrong reply is mimed and costs nothing, and the question is put again. A deed isn't a reply, and nor is a sentence that confuses them.
- In a voyage from before questions, a lone number or color makes nothing, and you're told the color of your ship.

### The screen
- A sentence that's heard again with the same result moves to the end of the journal, and isn't listed twice. With another result, it's another sentence.
- Walking, watching, speaking or crossing out brings you back from scrolling up, but `x` with nothing to cross out doesn't.
- A bag that's too long for its line wraps between items, and never inside one.

### Crossing out
- Any sentence of yours can be crossed out, even one that did an errand or met a need. `x` doesn't cross out while you compare, or on the way home.
- Comparing a word that you met only in a crossed-out answer shows no sentences.
- A crossed-out sentence is still in the save, marked as such, and is checked like any other. Versions from before crossing out refuse a save that has one.

### Speaking
- A whole spelling outranks a guess, which the arrows reach. Among whole guesses and parts, words come before endings, then all of a guess before a part, and then one that's typed exactly before one that lacks its question mark.
- Capitals, extra spaces and spaces around "/" or "," don't matter in a guess, which is shown and saved as you wrote it.
- `Space` waits after whole words that have more of their guess after them, even words from its middle. After a whole guess or part, it waits only if that's the first words of another piece's guess or part, with the shorter one as the choice, so "I" doesn't wait for "I/me". A word's guess never waits for an ending's, or carries on into one. Nothing waits after a whole spelling, or once you've chosen with the arrows.
- While it waits, the screen shows what you've typed, and the same choice. A hyphen or `Enter` adds the choice, and then starts an ending or says the sentence. `Backspace` takes back the space.
- If the next word doesn't carry on a guess, the waiting choice is added once, and that word begins the next search. A word that's cut short carries it on, as in "sea sh", unless it's itself a spelling or a word of some guess.
- If you leave a longer guess unfinished after whole words, what you typed stands for it, as "take the" does for "take the boat". But if the word after the shorter guess is a spelling or a word of some other guess, the shorter one's piece is added, and that word begins the next search.
- Once a part has added its piece, typing on through that same guess adds nothing more. So with the guess "take, take away", typing "take away" gives one word. `Tab` between them makes two searches.
- A hyphen always starts an ending, even one at either end of a word's guess. A word takes each ending only once.
- `←` and `→` first add just what `Tab` would, even a piece that you chose only with `↑` `↓`, and even at the end of the sentence, where they can't move.
- Ctrl-H does just what `Backspace` does, since some terminals send it for that key.
- A sentence that you've begun is kept through `Esc` and `x`, but isn't saved. `s` opens it again, and `r` replaces it unless there's nothing to rework.

### Saving
- A change is saved within a quarter of a second, and on quitting, Ctrl-C, Ctrl-Z, closing the terminal, SIGTERM, SIGINT or SIGQUIT.
- A voyage becomes your latest when it's first saved in a run, so one that never starts doesn't.
- A save that fails is shown and tried again. If it still fails at the end, the game is printed and the exit code is 1.
- A save that has a sentence with no words is refused. Plain goods need no field for their color, and a voyage from before questions needs none for those.
- A refusal names the file, says that it's damaged or can't be read and was left alone, and says what `--new` and `--voyage N` do. Any technical detail comes last, and the exit code is 1. The same goes for the record of your latest voyage.
- A second game on the same folder is refused.
- With neither HOME nor XDG_DATA_HOME set, the game asks for `--folder`, and the exit code is 1.
