// Text that a reader can't see, in each place that people can enter it.
import calls { Edit }
import server/scenarios
import ./account
import ./main { play }
import ./scenes { add_character, enter, paradox, spellings, study }

with scenarios

// Copying from a document leaves this where a picture was, and a browser draws nothing for it.
const lost_picture = "\u{fffc}"

test "a pasted picture's mark can't split a vote" {
  play(() => {
    group = study(["k ang 平", "k ang 平"])
    for spelled in ["k{lost_picture} ang 平", "k a{lost_picture}ng 平", "k ang {lost_picture}"] {
      expect enter(group.scholars[1], group.id, spelled) fails e and e.message.contains("invisible")
    }

    expect spellings(group.editor, group.id) == ["ann: k ang 平", "bo: k ang 平"]
  })
}

test "a pasted picture's mark isn't a reason, a meaning or a name" {
  play(() => {
    group = study(paradox)
    expect group.publish(:assembled, lost_picture) fails e and e.message.contains("Give a reason")
    expect add_character(group.editor, "東", lost_picture) fails e and e.kind is :invalid
    expect group.editor.send(Server.account.rename(Edit.of("ed", lost_picture))) fails e
      and e.kind is :invalid
  })
}
