import test_tabs { css }
import server/scenarios
import ./account { signed_in }
import ./helpers/writing { add_character }
import ./main { play }

with scenarios

test "a writer draws a character, renames them and deletes them" with test_tabs {
  play(() => {
    writer = signed_in("admin")
    _ = add_character(writer, "Pip")
    tab = writer.open_tab("/writers/cast")
    tab.click("New character")
    tab.type("Name", " pip ")
    tab.type("Creature", "owl")
    tab.type("Wearing", "mask")
    expect tab.count(css("dialog .creature-owl")) == 1
    tab.click("Add character")
    expect tab.is_visible("Another character already has that name.")
    tab.type("Name", "hoot")
    tab.click("Add character")
    expect tab.texts(css(".cast a")) == ["hoot", "Pip"]

    tab.click("hoot")
    tab.click("Edit character")
    tab.type("Name", "Hoot")
    tab.click("Save")
    expect tab.texts(css("h1")) == ["Hoot"]
    expect tab.count(css(".creature-owl")) == 1 and tab.count(css(".accessory-mask")) == 1

    tab.click("Delete character")
    tab.click("Delete")
    expect tab.texts(css(".cast a")) == ["Pip"]
  })
}

test "a character can't be renamed to another's name" {
  play(() => {
    writer = signed_in("admin")
    (_, hoot) = (add_character(writer, "Pip"), add_character(writer, "Hoot"))
    renaming = Edit.of(CharacterDetails { name: "Hoot" }, CharacterDetails { name: "PIP" })
    expect writer.send(Server.cast.update(hoot, renaming)) fails e
      and e.message == "Another character already has that name."
  })
}
