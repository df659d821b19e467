// The pages that open and close a voyage.
import extra/term_ui as ui
import extra/tui { Run, Style }
import ./explanation
import ./game { Game }
import ./harbor
import ./notebook
import ./passages

const key_style = Style { color: :cyan, bold: true }

const keys: List<(Str, Str)> = [
  ("1-7 ← →", "Walk to a stall."),
  ("Space", "Watch the next scene. After the last, you'll hear any errand."),
  ("Tab ↑ ↓", "Pick a word or ending, from the last sentence or the notebook."),
  ("g Enter", "Write down a guess at it. Guesses appear under every sentence."),
  ("c", "Compare all the sentences that have it."),
  ("s r", "Speak, or rework the last thing that you said."),
  ("x", "Cross out the last thing that you said at this stall."),
  ("n", "Keep other notes, such as the word order."),
  ("PgUp PgDn", "Scroll back through what you've heard."),
  ("q", "Quit. Everything is saved as you go."),
]

fn home_sails(played: Game) -> Run {
  home = played.progress.home
  Run { text: "{home} sails", style: Style { color: harbor.ink(home), bold: true } }
}

const predicament =
  "You've been put ashore with one useless coin and the ship's cat, and nobody here "
    + "speaks your language. You need a cooked supper, then a bed, and then passage for you both"

const advice = "Locals say a thing and then do it, and so must you. Watch, guess, and try. "
  + "The child gives shells to anyone. The others have errands for you first (!), some secret. "
  + "Fetch what it takes and say that you'll do it, to make a friend (♥). "
  + "To ask, put a question word in place of the goods, number or color. "
  + "To answer, say a word or name the goods. No mistake can strand you."

const advice_without_questions =
  "Locals say a thing and then do it, and so must you: you act only by speaking. Watch, "
    + "guess, and try. The child gives shells to anyone who asks. Everybody else has an "
    + "errand for you first (!). Fetch what it takes and say that you'll do it, and you have "
    + "a friend (♥). No mistake can strand you."

pub fn help(played: Game) {
  ui.panel(
    "Stranded in a Foreign Port",
    height: :fill,
    padding: (1, 0),
    () => ui.scroll("help", () => {
      if played.grammar.has_questions {
        ui.text("{predicament}. Ask the captain what color your ship is.")
        ui.text(advice)
      } else {
        ship = [
          Run { text: "{predicament} on the ship with " },
          home_sails(played),
          Run { text: "." },
        ]
        ui.styled_text(ship)
        ui.label("")
        ui.text(advice_without_questions)
      }

      ui.label("")
      for (key, use) in keys {
        ui.styled_text([Run { text: key.pad_end(11), style: key_style }, Run { text: use }])
      }
    }),
  )
}

const sails = [`      ▟█|▙     `, `    ▟███|██▙   `]
const hull = [`  \__@__|_^.^_/`, `~~~\_________/~~~  ~~   ~~  ~~~    ~~`]

pub fn homecoming(played: Game) {
  ui.panel("Homeward bound", height: :fill, padding: (1, 0), () => ui.scroll("home", () => {
    for line in sails { ui.label(line, style: home_sails(played).style) }
    for line in hull { ui.label(line) }
    ui.label("")
    ui.text(
      "The anchor comes up, and the whole quay waves you off. You and the cat are going home. "
        + "The captain goes through your notebook on the way."
    )

    ui.label("")
    ui.text("The word order was: {explanation.word_order(played.grammar)}.")
    ui.label("")
    ui.label("{"".pad_end(9)}{"It meant".pad_end(34)}You guessed", style: Style { dim: true })
    for piece in notebook.index(played) {
      ui.styled_text([
        Run {
          text: played.lexicon.spell(piece).pad_end(9),
          style: Style { color: :yellow, bold: true },
        },
        Run { text: explanation.meaning_of(played.grammar, piece).pad_end(34) },
        Run { text: played.guess(piece), style: passages.guess_style },
      ])
    }
  }))
}
