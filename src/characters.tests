import test_tabs { css }
import unicode
import server/scenarios { anonymous }
import ../share/visible { is_invisible }
import ./account { joined }
import ./main { play }
import ./overview
import ./scenes { add_character, word_of }

with scenarios

test "a new group has no characters, and a visitor can't ask" with test_tabs {
  play(() => {
    expect joined("ann")
      .open_tab("/")
      .is_visible("There are no characters yet. An editor adds them.")
    expect anonymous().send(Server.overview.list()) fails e and e.kind is :signed_out
  })
}

test "an editor adds a character, changes its sources and removes it" with test_tabs {
  play(() => {
    tab = joined("ed", :editor).open_tab("/")
    tab.click("Add a character")
    tab.type("Written form", "dong")
    tab.type("Meaning", "east")
    tab.type("Period to reconstruct", "Old Chinese")
    tab.click("Add")
    expect tab.is_visible("Enter one Chinese character.")
    tab.type("Written form", "東")
    tab.click("Add")

    tab.click("Edit sources")
    tab.type("Sources", "德紅切")
    tab.click("Save")
    expect tab.texts(css(".masthead .hanzi, .masthead hgroup > *"))
      == ["東", "Old Chinese", "east", "德紅切"]

    tab.click("Remove")
    tab.click("Remove it")
    expect tab.address() == "/" and not tab.is_visible("east")
  })
}

test "a character can be listed again only with another meaning or period" {
  play(() => {
    editor = joined("ed", :editor)
    _ = add_character(editor, "樂", "music")
    _ = add_character(editor, "樂", "joy")
    _ = editor.send(
      Server.characters.add(Word { ..word_of("樂", "joy"), period: :old_chinese }, "")
    )
    expect add_character(editor, "樂", "Joy ") fails e and e.message.contains("already listed")
  })
}

test "a character that's pasted in its compatibility form isn't listed twice" {
  play(() => {
    editor = joined("ed", :editor)
    _ = add_character(editor, "樂", "joy")
    expect add_character(editor, "\u{f914}", "joy") fails e and e.message.contains("already listed")
  })
}

test "no other code point, selector, space or invisible character makes another word" {
  word = word_of("樂", "to enjoy")
  for code in 0..0xf0000 {
    char = Char.of(code) else continue
    if code is 0xf900..=0xfaff | 0x2f800..=0x2fa1d {
      expect is_same_word(word_of("{char}"), word_of(unicode.nfc("{char}")))
    }

    if code is 0xfe00..=0xfe0f | 0xe0100..=0xe01ef {
      expect is_same_word(word, word_of("樂{char}", "to enjoy"))
    }

    if is_invisible(char) {
      expect is_same_word(word, word_of("樂", "to {char}enjoy{char}"))
    }

    if code is 0x4e00..=0x9fff {
      expect is_same_word(word, word_of("{char}", "to enjoy")) == (char == '樂')
    }
  }
}

test "only an editor is offered the list's upkeep, or can do it" with test_tabs {
  play(() => {
    id = add_character(joined("ed", :editor))
    for other in [joined("mei"), joined("ann", :scholar)] {
      tab = other.open_tab("/")
      expect tab.is_visible("ridge") and not tab.is_visible("Add a character")
      tab.visit("/characters/{id}")
      expect not tab.is_visible("Remove") and not tab.is_visible("Edit sources")
      expect add_character(other, "東") fails e and e.kind is :forbidden
      expect other.send(Server.characters.set_sources(id, Edit.of("", "x"))) fails e
        and e.kind is :forbidden
      expect other.send(Server.characters.remove(id)) fails e and e.kind is :forbidden
    }
  })
}
