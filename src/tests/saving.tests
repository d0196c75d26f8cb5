// What --save writes, and what it never writes over. test/links.sh tries it through real links.
import server/scenarios {
  CommandResult, check_all_or_nothing, check_concurrent, read_file, run_command,
}
import training/saved
import ./fixtures {
  full_tree, make_link, refused, train_all, train_autumn, train_weighted, with_autumn, with_depot,
  with_rare_fault, write_december,
}

test "--save writes the tree, and never over an input" with scenarios {
  with_depot(() => {
    expect run_command("{train_all} --min-leaf 1 --save tree")
      == CommandResult { stdout: full_tree }
    expect saved.decode(read_file("tree") else "").faults == ["door jam", "iced wire", "worn strip"]
    for input in ["phrases", "logs/../phrases", "logs/1", "logs/older/../new"] {
      expect run_command("{train_all} --save {input}")
        == refused("--save can't name the phrases file, or a file in the logs folder")
    }
  })
}

test "--save never writes over the weights file" with scenarios {
  with_rare_fault(() => {
    before = read_file("weights.txt")
    expect run_command(
      "{train_weighted} --hold-back 0 --save {each("weights.txt", "logs/../weights.txt")}"
    ) == refused("--save can't name the weights file")
    expect read_file("weights.txt") == before
  })
}

test "--save never writes into the --score-on folder" with scenarios {
  destination = each("december/tree.json", "december/7.log", "autumn/../december/tree.json")
  with_autumn(() => {
    write_december("december")
    before = read_file(destination)
    expect run_command("{train_autumn} --save {destination}")
      == refused("--save can't name a file in the --score-on folder")
    expect read_file(destination) == before
    expect run_command("{train_autumn} --save december.json").exit_code == 0
  })
}

test "whatever fails, the saved tree is the old one or the new one" with scenarios {
  with_depot(() => {
    expect run_command("{train_all} --max-depth 0 --save tree").exit_code == 0
    check_all_or_nothing("{train_all} --save tree")
  })
}

test "two runs that save to one file act as if one ran after the other" with scenarios {
  with_depot(
    () => check_concurrent("{train_all} --save tree", "{train_all} --max-depth 0 --save tree")
  )
}

test "with --save, a folder whose parent is missing too is called missing" with scenarios {
  (folders, missing) =
    each(("autumn --score-on 2027/january", "2027/january"), ("2027/logs", "2027/logs"))
  with_autumn(() => {
    expect run_command("train {folders} --phrases phrases.txt --save tree.json")
      == refused("{missing}: no such file or folder")
  })
}

test "an input that isn't there is refused in the same words with --save as without"
    with scenarios {
  path = each(
    "gone",
    "gone/a",
    "gone/a/b/",
    "gone/../autumn",
    "autumn/gone/a",
    "broken",
    "broken/a",
    "phrases.txt/a/b",
  )
  arguments = each(
    "{path} --phrases phrases.txt",
    "autumn --phrases phrases.txt --score-on {path}",
    "{path} --phrases phrases.txt --score-on {path}/month",
    "autumn --phrases {path}",
    "autumn --phrases phrases.txt --weights {path}",
  )
  with_autumn(() => {
    make_link("nowhere", "broken")
    unsaved = run_command("train {arguments}")
    expect unsaved.exit_code == 1 and not unsaved.stderr.contains("denied")
    expect run_command("train {arguments} --save tree.json") == unsaved
    expect read_file("tree.json") is none
  })
}
