import calls { Edit }
import test_tabs { css }
import unicode
import server/scenarios
import ./account
import ./main { play }
import ./my_tasks { Details }
import ./my_waits
import ./people
import ./scenes { add_task, joined, own_task, signed_in }

test "just Unicode's control characters and line separators are refused, apart from a tab" {
  for code in 0..0x11_0000 {
    c = Char.of(u32(code)) else continue
    is_control = unicode.category(c) is :control | :line_separator | :paragraph_separator
    expect is_one_line("a{c}") == (c == '\t' or not is_control)
  }
}

test "a line break or a NUL is refused wherever text is entered, and a tab or an emoji isn't"
    with scenarios {
  play(() => {
    (lead, bo) = (signed_in("admin"), joined("Bo"))
    (page, docs, api) = (add_task(lead, "Page"), add_task(lead, "Docs"), add_task(bo, "API"))
    (text, status) = each(("a\nb", 400), ("a\0b", 400), ("a\tb", 200), ("Déployer 🚀", 200))
    (retitled, noted) = (
      Edit.of(own_task(lead, page).details, Details { title: text, note: "" }),
      Edit.of(own_task(lead, docs).details, Details { title: "Docs", note: text }),
    )
    replies = [
      lead.post_call(Server.my_tasks.add(text)),
      lead.post_call(Server.my_tasks.update(page, retitled)),
      lead.post_call(Server.my_tasks.update(docs, noted)),
      lead.post_call(Server.my_waits.add(page, api, text)),
      lead.post_call(Server.account.rename(Edit.of("Admin", text))),
      lead.post_call(Server.people.invite("Gus {text}", "gus@example.com", :engineer)),
    ]
    for reply in replies {
      expect reply.status() == status and reply.contains("control characters") == (status == 400)
    }
  })
}

test "the task editor says which field has a control character" with scenarios, test_tabs {
  play(() => {
    ann = joined("Ann")
    _ = add_task(ann, "Page")
    tab = ann.open_tab("/")
    for button in ["More for Page", "Edit"] { tab.click(button) }
    tab.paste("Note for the team", "a\u{2028}b")
    tab.click("Save")
    expect tab.texts(css(".field-error")) == ["Leave out line breaks and other control characters."]
    expect tab.is_focused("Note for the team")
  })
}
