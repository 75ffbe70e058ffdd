// Three stars, with those that have been earned lit.
import ./rules/outcome { Stars }

pub view StarRow(earned: Stars) {
  <span><b>{"★".repeat(earned)}</b>{"★".repeat(3 - earned)}</span>
}
