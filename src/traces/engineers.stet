// How a team's engineers see, list and delete its traces.
part of traces

fn Traces.for_engineer(self, engineer: Engineer, id: Str) -> Trace {
  claim succeeds == (@traces.row((engineer.team, id)) is some(own) and not own.is_deleted)
  claim if succeeds { @traces.row((engineer.team, id)) == some(result) }

  @find(engineer.team, id)
}

pub fn Traces.show_to_engineer(self, engineer: Engineer, id: Str) -> TraceView {
  claim succeeds == (@traces.row((engineer.team, id)) is some(own) and not own.is_deleted)
  claim if succeeds {
    @traces.row((engineer.team, id)) is some(own) and @is_view_of(result, (engineer.team, id), own)
  }

  @view((engineer.team, id), @for_engineer(engineer, id))
}

// A page of the team's traces, newest first.
pub fn Traces.list(self, engineer: Engineer, cursor: Str, limit: Int) -> store.Page<TraceView> {
  claim every item in result.items {
    @traces.row((engineer.team, item.id)) is some(own)
      and not own.is_deleted
      and @is_view_of(item, (engineer.team, item.id), own)
  }

  page = @traces.all().under(engineer.team).reversed().page(cursor, limit, (key, row) => {
    if row.is_deleted { none } else { (key, row) }
  })

  store.Page { items: page.items.map(((key, row)) => @view(key, row)), next: page.next }
}

pub fn Traces.delete(edit self, engineer: Engineer, id: Str) {
  claim @differs_only_in(old self, (engineer.team, id))

  var unwanted = @for_engineer(engineer, id)
  unwanted.delete()
  @traces.put((engineer.team, id), unwanted)
}
