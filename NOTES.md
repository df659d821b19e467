# Notes

## Open questions
- SPEC.md doesn't say whether the game should confirm a guess. It never does: only what the locals do tells you whether you were right.
- SPEC.md doesn't say whether you can lose. You can't, and there's no clock.

## Rules that must always hold
1. A correct sentence is understood as I meant it, even if no local has ever said it.
2. The same mistake is always misunderstood in the same way, by everybody.
3. I can work out every word, ending and rule that I need from scenes that I can watch.
4. Nothing that I say can strand me for good.
5. I only get home by talking my way there: supper, then a bed, then the right ship.
6. A saved game brings back the same language and every note, and nothing overwrites it by mistake.
7. I can only say words and endings that I've met, and comparing one shows every sentence that has it.
