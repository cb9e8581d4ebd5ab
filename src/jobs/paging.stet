// Lists a team's jobs, a page at a time.
part of jobs

const max_items_per_page = 100_000

type PageSize = Int where 1 <= it <= 200
data Wanted is http.Query { from: Text = "", limit: PageSize = 50 }

data JobPage { jobs: List<JobView>, next: Text? }
JobPage is Json { writes_null = true }

fn list(caller: SignedIn<Text>, request: Request, team: Str, wanted: Wanted) -> JobPage {
  accounts = database.members()
  database.read(request, state => job_page(state, accounts, caller, team, wanted))
}

fn job_page(
  state: State,
  accounts: Members,
  caller: SignedIn<Text>,
  team: Str,
  wanted: Wanted,
) -> JobPage {
  claim if succeeds {
    every shown in result.jobs {
      state.job(team, shown.id) is some(job) and shown == view(shown.id, job)
    }
  }

  viewer = access.as_member_or_key(state, accounts, caller, team)
  lengths = state.jobs.all().under(team).reversed().page(wanted.from, wanted.limit, (_, stored) => {
    search = viewer.open(stored).search
    some(if search.is_done() { search.length() } else { 0 })
  })

  // The store's own limit on a page's bytes would end some pages sooner.
  count = count_that_fit(lengths.items)
  newest_first = state.jobs.all().under(team).reversed()
  page = newest_first.page(wanted.from, count, max_bytes: system.no_limit, ((_, id), stored) => {
    some(view(id, viewer.open(stored)))
  })

  JobPage { jobs: page.items, next: page.next }
}

// How many of the jobs whose results have these lengths go on the page.
fn count_that_fit(lengths: [Size]) -> Size {
  claim result <= lengths.size and lengths[..result].sum() <= max_items_per_page
  claim result == lengths.size or lengths[..result + 1].sum() > max_items_per_page

  var items_left: Size = max_items_per_page
  for count, length in lengths {
    if length > items_left { return count }
    items_left -= length
  }

  lengths.size
}
