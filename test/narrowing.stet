// Narrows a report of a million violations through the built server, whose limits on CPU time the
// simulated one doesn't reach.
import exec
import json { Json }
import ./client { Group, NewTrace, Team, done, set_up_team, start }

data Violation is Json { first_cycle: Int }
data Page is Json { violations: List<Violation>, next: Text? }

const page_size = 1_000

fn first_cycles_in_pages(team: Team, list: Url) -> List<Int> {
  var cycles = List<Int>(), cursor = ""
  loop {
    page = team.engineer.get_json<Page>("{list}&limit={page_size}&from={cursor}")
    cycles.extend(page.violations.map(each => each.first_cycle))
    cursor = page.next else return cycles
    if page.violations.size != page_size { panic("a page before the last isn't full") }
  }
}

fn first_cycles_in_sheet(team: Team, sheet: Url) -> List<Int> {
  text = team.download(sheet)
  text.lines()[1..].map(row => row.split(',').get(2)?.to_int() else panic("a row is {row}"))
}

data Options { start_cycle: Text? = none, end_cycle: Text? = none, group: Text? = none }

fn Options.added_to(self, url: Url) -> Url {
  url
    .add_query_param("start_cycle", @start_cycle)
    .add_query_param("end_cycle", @end_cycle)
    .add_query_param("group", @group)
}

fn expect_listed(team: Team, id: Str, options: Options, first_cycles: [Int]) {
  list = options.added_to("/teams/{team.id}/traces/{id}/violations")
  if first_cycles_in_pages(team, list) != first_cycles { panic("wrong pages for {options}") }

  sheet = options.added_to("/teams/{team.id}/traces/{id}/violations.csv")
  if first_cycles_in_sheet(team, sheet) != first_cycles { panic("wrong spreadsheet for {options}") }
}

fn main() {
  server = start()
  team = set_up_team("ann")
  new = NewTrace {
    name: "t",
    signals: ["idle", "run", "halt", "gnt0", "gnt1"],
    groups: [
      Group { name: "state", rule: "one_hot", signals: ["idle", "run", "halt"] },
      Group { name: "bus grant", rule: "mutex", signals: ["gnt0", "gnt1"] },
    ],
  }

  id = team.upload(new, "10000\n00000\n".repeat(1_000_000))
  team.expect_outcome(id, done(2_000_000, 1_000_000))
  expect_listed(team, id, Options { start_cycle: "1999994" }, [1_999_995, 1_999_997, 1_999_999])
  expect_listed(team, id, Options { group: "bus grant" }, [])
  middle = Options { start_cycle: "1000000", end_cycle: "1019999" }
  expect_listed(team, id, middle, List.filled_by(10_000, at => 1_000_001 + 2 * at))
  _ = exec.stop(server, :term, 10s)
}
