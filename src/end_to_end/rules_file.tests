// How the rules file is checked and applied, and when it can change.
import glob
import server/scenarios { run_command }
import ./helpers {
  archive, make_folder, preview, refused, set_rule, succeed, with_tool, write_night, write_rules,
}
import ./sites { write_week }

test "a misspelled path in the rules doesn't let a failed snapshot withdraw a page" with scenarios {
  with_tool(() => {
    set_rule("failed_pages", `[{"files": "/help/*", "contains": "Error 503"}]`)
    write_night("2021-03-01", [("done", ""), ("help/index", "See rent"), ("help/rent", "Pay 5")])
    write_night("2021-03-02", [("done", ""), ("help/index", "Error 503")])
    result = run_command(preview)
    expect not result.stdout.contains("withdrawn")
    expect result.exit_code == 1 and result.stderr.contains(`"/help/*" can't match any file`)
  })
}

// Every text of up to `size` of these characters.
fn texts_of(characters: [Str], size: Int) -> List<Text> {
  if size == 0 { return [""] }
  [Text()] + texts_of(characters, size - 1).flat_map(text => characters.map(last => text + last))
}

test "a path in the rules is accepted if and only if some file could match it" with scenarios {
  with_tool(() => {
    make_folder("nights")
    names = texts_of(["a", "."], 3).filter(name => name is not "" | "." | "..")
    paths = names + names.flat_map(folder => names.map(name => "{folder}/{name}"))
    template = each(
      `{"boilerplate": [{"from": "[", "to": "]", "files": "PATH"}]}`,
      `{"failed_pages": [{"contains": "503", "files": "PATH"}]}`,
      `{"gone_pages": [{"contains": "404", "files": "PATH"}]}`,
      `{"redirects": [{"from": "url=", "to": ";", "files": "PATH"}]}`,
      `{"not_pages": ["a", "PATH"]}`,
      `{"finished_marker": {"file": "PATH"}}`,
    )

    for pattern in texts_of(["a", ".", "/", "*"], 3) {
      write_rules(template.replace("PATH", pattern))
      can_match = paths.any(path => glob.matches_wildcard(pattern, path))
      expect (pattern, run_command(preview).exit_code) == (pattern, if can_match { 0 } else { 1 })
    }
  })
}

test "a snapshot can be declared incomplete later, but other rules can't change" with scenarios {
  with_tool(() => {
    write_week()
    expect run_command("archive nights kept") == refused("a new archive needs --rules")
    _ = succeed(archive)
    set_rule("incomplete", `["2021-03-06"]`)
    _ = succeed(archive)
    expect not succeed("preview nights kept").contains("withdrawn")
    write_rules(`{}`)
    expect run_command(archive).stderr.contains("this archive was made with other rules")
  })
}

const footer_rules =
  `{"boilerplate": [{"from": "<footer>", "to": "</footer>"}, {"from": "Saved on ", "to": "</p>"}]}`

test "a mark in the footer doesn't hide an edit after the footer" with scenarios {
  with_tool(() => {
    write_rules(footer_rules)
    write_night("2021-03-01", [("r.html", "<footer>Saved on 1 May</footer><p>Pay 5</p>")])
    write_night("2021-03-02", [("r.html", "<footer>Saved on 2 May</footer><p>Pay 9</p>")])
    write_night("2021-03-03", [("r.html", "<footer>3 May</footer><p>Pay 9</p>")])
    expect succeed(archive).lines()[3..]
      == ["Of 120 B read, 86 B is new.", "The archive holds 3 snapshots, 1 page, 2 editions."]
    expect succeed("history kept").lines()
      == ["r.html", "  edition 1, seen 2021-03-01", "  edition 2, seen 2021-03-02 to 2021-03-03"]
  })
}
