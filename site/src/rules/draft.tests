type Move = key(u8) | drag(List<u8>) | undo | redo

fn with_waist(byte: u8) -> Design { design.barrel().with_radius(3, 29 + Int(byte) % 3) }

test "Undo and Redo go through the designs that each key and each whole drag left" (
  moves: List<Move>,
) {
  var draft = Draft(design.barrel()), designs = [design.barrel()].list(), at = 0
  for move in moves {
    var left = designs[at]
    match move {
      :key(byte) => {
        left = with_waist(byte)
        draft.change(left)
      }
      // The next move ends this drag, as it has to if the button's release is never reported.
      :drag(path) => {
        draft.begin_drag(1)
        for byte in path {
          left = with_waist(byte)
          draft.slide(left)
        }
      }
      :undo => {
        draft.undo_change()
        if at > 0 { at -= 1 }
      }
      :redo => {
        draft.redo_change()
        if at < designs.size - 1 { at += 1 }
      }
    }

    if move is :key(_) | :drag(_) and left != designs[at] {
      at += 1
      designs.truncate(at)
      designs.push(left)
    }

    expect draft.plan == designs[at]
    expect draft.can_undo() == (at > 0) and draft.can_redo() == (at < designs.size - 1)
  }
}
