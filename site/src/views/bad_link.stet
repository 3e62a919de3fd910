// Stands in for the tower of a link that has none, and says which part of it is wrong.
import ../rules/link { Part, Refusal }

table rule(part: Part) -> Str {
  :wall   => "It takes seven radii from the floor up, each from 1.0 to 4.0 m in tenths, as in wall=3,3,2.5,1.5,2.5,3,3."
  :curved => "It has to be 0 or 1."
  :shaft  => "It takes a radius at the floor and one at the brim, in tenths, as in shaft=0.5,1. At every 2 m, it has to be at least 0.3 m inside the tank."
  :rush   => "It starts and ends on twenty-minute marks from 6:00 to 10:00, lasts two hours at most, and draws 2, 3, 4 or 5 times the usual rate, as in rush=7:00-8:00x4."
}

fn complaint(refusal: Refusal) -> Text {
  part = "“{refusal.part.name}”"
  match refusal.mistake {
    :invalid => "Its {part} part is wrong. {rule(refusal.part)}"
    :repeated => "Its {part} part comes more than once."
    :without_wall => "It has a {part} part, but no “wall” part to go with it."
  }
}

pub view BadLink(refusal: Refusal) {
  <div class="bad-link" role="alert">
    <h2>"This link opens no tower"</h2>
    <p>{complaint(refusal)}</p>
  </div>
}
