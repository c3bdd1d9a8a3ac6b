// A path stands for what a browser sends for it, and messages show it as it's typed.
import random
import server/scenarios { CommandResult, run_command, write_file }
import ../main { expect_table, failure, list_of, with_lists }
import ../old_module { OldModule }
import ../sample_sites { Change }

test "pages with accents get rules for what a browser sends" with scenarios {
  moves = "/blog/a /news/a\n/blog/b /news/b\n/blog/c /news/c\n/menü /food\n"
  with_lists(moves, "/blog/café\n", () => {
    rules = ["page /blog/caf%C3%A9 keep", "page /men%C3%BC /food", "folder /blog/ /news/"]
    expect_table("moves live", rules)
    expect OldModule.resolve_all(rules.join("\n"), ["/blog/caf%C3%A9", "/men%C3%BC"])
      == [none, some("/food")]
  })
}

test "two spellings are one page in chains, folders, repeated lines and the counts" with scenarios {
  with_lists("/é/a /ü/a\n/%C3%A9/a /%C3%BC/a\n/%C3%A9/b /ü/b\n/old /%C3%A9/a\n", "/\n", () => {
    expect run_command("moves live") == CommandResult {
      stdout: "page /old /%C3%BC/a\nfolder /%C3%A9/ /%C3%BC/\n",
      stderr: "redirects: 2 rules for 3 moves. The old reader passed 6 known paths.\n",
    }
  })
}

test "the table is sorted by the browser's spelling, which keeps escapes as typed" with scenarios {
  with_lists("/z /1\n/a\{b} /<2>\n/caf%c3%a9 /3\n/日 /4\n/100%|^ /5\n", "/café\n", () => {
    expect_table("moves live", [
      "page /%E6%97%A5 /4",
      "page /100%|^ /5",
      "page /a%7Bb%7D /%3C2%3E",
      "page /caf%c3%a9 /3",
      "page /z /1",
    ])
  })
}

// The sample sites' paths are made of a, b, 1, 2 and 3, so each can stand for a harder name.
table Name | plain: Char | typed: Str    | sent: Str {
  accent   | 'a'         | "é"           | "%C3%A9"
  marks    | 'b'         | "<\"`\{}>"    | "%3C%22%60%7B%7D%3E"
  mixed    | '1'         | "日%E6%9C%AC" | "%E6%97%A5%E6%9C%AC"
  emoji    | '2'         | "%^|🙂"       | "%^|%F0%9F%99%82"
}

fn with_hard_names(path: Str, spell: fn(Name) -> Text) -> Text {
  var spelled = ""
  for char in path.chars {
    match Name.all.first_where(name => name.plain == char) {
      some(name) => spelled.add(spell(name))
      none => spelled.push_char(char)
    }
  }

  spelled
}

fn as_requested(path: Str) -> Text { with_hard_names(path, name => name.sent) }

test "however each line spells a page, the table is the same, and right for a browser" (
  changes: List<Change>,
  seed: u64,
) with scenarios {
  listed = sample_sites.lists_after(changes)
  moves = list_of(listed.moves.map((from, to) => "{from} {to}"))
  live = list_of(listed.live.keys())
  with_lists(as_requested(moves), as_requested(live), () => {
    all_escaped = run_command("moves live")
    var rng = random.new(seed)
    for (file, text) in [("moves", moves), ("live", live)] {
      write_file(file, with_hard_names(text, name => if rng.below(2) == 0 {
        name.typed
      } else {
        name.sent
      }))
    }

    written = run_command("moves live")
    expect written.exit_code == 0 and written == all_escaped

    paths = listed.moves.keys() + listed.live.keys()
    expect OldModule.resolve_all(written.stdout, paths.map(path => as_requested(path)))
      == paths.map(path => {
        if listed.moves.has(path) {
          some(as_requested(sample_sites.last_place(listed, path)))
        } else {
          none
        }
      })
  })
}

test "a circle through two spellings is refused, and shown as it's typed" with scenarios {
  with_lists("/été /über\n/%C3%BCber /été\n/café /caf%C3%A9\n/%C3%B1 /%C3%B1\n", "/\n", () => {
    expect run_command("moves live") == failure(1, [
      "these moves go in a circle: /été -> /über -> /été",
      "these moves go in a circle: /café -> /café",
      "these moves go in a circle: /%C3%B1 -> /%C3%B1",
    ])
  })
}

test "a page can't be moved in one spelling and live in another" with scenarios {
  (moved, live) = each(("/caf%C3%A9", "/café"), ("/café", "/caf%C3%A9"), ("/café", "/café"))
  with_lists("{moved} /coffee\n", "{live}\n", () => {
    expect run_command("moves live")
      == failure(1, ["/café is listed both as moved and as still live"])
  })
}

test "a wrong line names its paths as they're typed" with scenarios {
  with_lists("/é /\"ü\"\n/%C3%A9 /ñ\n/é /%22%C3%BC%22\n/ö /ä?\n", "/\n", () => {
    expect run_command("moves live") == failure(1, [
      `moves:2: /%C3%A9 moves to /ñ, but it already moved to /"ü"`,
      "moves:4: /ä? has a ? or a #, but rules only match paths",
    ])
  })
}

test "a path that the old reader gets wrong is named as it's typed" with scenarios {
  with_lists("/é /ü\n", "/ñ\n", () => {
    OldModule.resolve_all.answer_next([some("/%C3%B1"), none, none])
    expect run_command("moves live")
      == failure(4, ["the old reader says that /é goes to /ñ, but the lists say it goes to /ü"])
    expect OldModule.resolve_all.calls[0].args.paths == ["/%C3%A9", "/%C3%B1", "/%C3%BC"]
  })
}
