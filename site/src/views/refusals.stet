// What the page says about a code that it refuses.
import unicode
import ../knot/given { Fault, Refusal, most_crossings }
import ../knot/written { Due, Unreadable, highest_number }

// Returns a headline, and what follows it.
pub fn wording(refusal: Refusal) -> (Text, Text) {
  match refusal {
    :unreadable(:empty) => ("The box is empty.", "Type or paste a Gauss, DT or PD code.")
    :unreadable(:wrong(part, due)) => ("Can't read {quoted(part)}.", advice(due))
    :unreadable(:unclosed(part)) => ("Can't read {quoted(part)}.", "Its bracket is never closed.")
    :too_many(count) => ("This code has over {most_crossings} crossings.", "It has {count}.")
    :disagreement(fault) => explained(fault)
    :impossible => ("No closed curve on a flat sheet has this code.", "Check it for a slip.")
  }
}

fn quoted(part: Str) -> Text { "“{unicode.truncate(part, 60)}”" }

fn advice(due: Due) -> Text {
  match due {
    :code => "A code looks like O1+ U1+, or DT[4, 6, 2], or PD[X[1,2,2,1]]."
    :pass => "Each pass is O or U, a number from 1 to {highest_number}, and + or −."
    :number => "A DT code is a list of even numbers."
    :entry => "Each entry of a PD code is four edges in brackets."
    :nothing => "The code has already ended there."
  }
}

fn explained(fault: Fault) -> (Text, Text) {
  detail = match fault {
    :wrong_passes(crossing) => "Crossing {crossing} has to appear twice, once over and once under."
    :two_signs(crossing) => "Crossing {crossing} is given both signs."
    :stray_number(number, highest) => "{number} isn't an even number from ±2 to ±{highest}."
    :repeated_number(number) => "{number} appears more than once."
    :stray_edge(edge, highest) => "Edge {edge} isn't among those numbered from 1 to {highest}."
    :wrong_ends(edge) => "Edge {edge} has to appear exactly twice."
    :out_of_order(edge, next) =>
      "Edge {edge} runs on into edge {next}, but edges have to be numbered along the curve."
    :several_loops => return ("This code describes several loops.", "A knot has only one.")
  }

  ("The parts of this code don't agree.", detail)
}
