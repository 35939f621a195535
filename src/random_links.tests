// Moves a project that's full of random symbolic links, and asks the disk where each one leads.
import io
import random
import system
import server/scenarios { main_host, run_command }
import ./copying
import ./disks { hard_link, put }
import ./main

const folders: List<Text> = ["p", "p/d", "p/d/d"]
const link_names: List<Text> = ["k", "l", "m"]
const steps: List<Text> = ["..", "..", "..", "..", ".", "d", "d", "k", "l", "m"]

// Each volume has a folder d beside the project, so a link that goes astray may still arrive.
fn make_site(edit rng: random.Rng, has_second_name: Bool) -> List<Text> {
  for folder in ["/site/a/p/d/d", "/site/a/d/d", "/site/b/d/d"] { put("{folder}/x", "") }
  put("/site/a/p/large", "x".repeat(950))
  top = io.Folder.open_to_edit("/site/a")
  var links = List<Text>()
  for folder in folders {
    for name in link_names {
      var way = List<Text>()
      for _ in 0..1 + rng.below(4) { way.push(steps[rng.below(steps.size)]) }
      copying.make_link(top, "{folder}/{name}", way.join("/"))
      links.push("/site/a/{folder}/{name}")
    }
  }

  if has_second_name {
    second = "/site/a/{folders[rng.below(folders.size)]}/second"
    hard_link(links[rng.below(links.size)], second)
    links.push(second)
  }

  links
}

// It's none for a link that leads nowhere, or in a loop.
fn end_of(link: Str) -> Text? {
  io.real_path(system.any_path(link)) catch io.Error { reason: :missing | :invalid, .. } { none }
}

test "every link that led somewhere leads there after a move" with scenarios {
  set_time_limit(120s)
  var rng = random.new(each(1..=4)), moved = 0
  has_second_name = each(false, true)
  for _ in 0..50 {
    scenarios.run(main.main, autostart: false, () => {
      links = main_host().run_function(() => make_site(edit rng, has_second_name))
      before = main_host().run_function(() => links.map(link => end_of(link)))
      result = run_command(
        "--volume /site/a 1000 100 --volume /site/b 9000 100 --jobs /dev/null --apply --yes"
      )

      // Only a link with two names can hold the project back.
      is_held = has_second_name and result.stdout.contains("is a symbolic link with another name")
      expect result.exit_code == if is_held { 3 } else { 0 }
      if not is_held { moved += 1 }
      for at, link in links {
        was = before[at] else continue
        wanted = if is_held { was } else { was.replace("/a/p", "/b/p") }
        expect main_host().run_function(() => end_of(link)) == wanted
      }
    })
  }

  expect moved >= 25  // So it doesn't pass by holding everything.
}
