// Tests that a saved step loads exactly as it was saved. Every case of a property ends at the same
// vector, so a step that came back wrong could still give the right result.
import system { FakeDisk, FakeEnv }
import server/private_rows { Private }
import server/rules
import server/saved_state
import server/store
import ./limits { Limits }
import ./sample_rows { job_at }
import ./samples { extreme_cases }
import ./search { Search }
import ./state { Job, Vector }

with Fs, Disk, FileInfo, FileControl = FakeDisk.new(), Env = FakeEnv {}

// This has the server's rows without its rules, so that it can hold all of a job's steps at once.
type Shelf { jobs: store.Table<Int, Private<Job>> = store.Table() }
Shelf is store.Tables

Shelf is saved_state.Stored {
  fn rules(_before: Shelf, _after: Shelf, edit _tx: saved_state.Tx) {}
}

const shelf = saved_state.Database<Shelf>.new()

fn expect_loaded_as_saved(steps: [Search], submitted: List<Int>) {
  rows = steps.map(step => Private("red", job_at(step, submitted)))
  with saved_state.Store = shelf.open_in("data") {
    shelf.change(rules.no_caller(), (state, _) => {
      state.jobs.clear()
      for i, row in rows { state.jobs.insert(i, row) }
    })

    shelf.close()
  }

  // The first load reads the journal. Erasing folds that into a snapshot, which the second reads.
  for _ in 0..2 {
    with saved_state.Store = shelf.open_in("data") {
      expect shelf.state().jobs.all().values() == rows
      shelf.erase_removed_data()
      shelf.close()
    }
  }
}

test "every step of each property's extreme cases loads as it was saved" {
  (property, vector) = each(extreme_cases)
  limits = each<Limits?>(
    none,
    Limits { min_length: 3, min_item: vector.min(), max_item: vector.max() },
    Limits { only_submitted: true },
  )

  start = Search.start(property, vector, limits) else panic("the test's vector fails")
  var steps: List<Search> = [start]
  while search.advance(steps[steps.size - 1], 1) is some(progress) { steps.push(progress.reached) }
  expect_loaded_as_saved(steps, vector)
}

// These have any move, numbers and counts that the type allows.
test "any step loads as it was saved" (step: Search, submitted: Vector) {
  expect_loaded_as_saved([step], submitted)
}
