import ./fixtures { person }

type Change = add(piece: u8, is_by_rex: Bool) | take_back(approval: u8) | demote_rex

test "the approved pieces are those that have a credit left" (changes: List<Change>) {
  var credits = Credits.new(), held = List<(Int, Credit)>()
  for number, change in changes {
    match change {
      :add(piece, is_by_rex) => {
        reviewer = person(if is_by_rex { "rex" } else { "sue" })
        credit = Credit { reviewer, piece: piece % 3 }
        credits.add(number, credit)
        held.push((number, credit))
      }
      :take_back(drawn) => {
        approval = Int(drawn) % (number + 1)
        credits.take_back(approval)
        held.retain(each => each.0 != approval)
      }
      :demote_rex => {
        credits.take_back_from(person("rex"))
        held.retain(each => each.1.reviewer != person("rex"))
      }
    }

    expect credits.approved_pieces() == Set.of(held.map(each => each.1.piece)).size
  }
}
