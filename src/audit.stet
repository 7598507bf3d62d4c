// The changes to links and requests, which no other module can edit.
part of state

// Everything that decides which of a package's releases are trusted.
pub fn State.dossier(self, package: Name) -> Dossier {
  var dossier = Dossier {}
  for row in @links.all().under(package) { dossier.sizes[link_at(row.key())] = row.value() }
  dossier
}

// Records the sizes that came with a request, and returns the request's id. A team that asks for
// the same thing again keeps its request, and only adds sizes.
pub fn State.submit(edit self, edit tx: Tx, wanted: Wanted, sizes: [(Link, Lines)]) -> Text {
  for (link, lines) in sizes {
    match @links.get(link_key(wanted.package, link)) {
      some(known) => if known != lines {
        fail error.conflict(
          "one of these links is recorded as {known} lines, not {lines}",
          code: "size_differs",
        )
      }
      none => @links.insert(link_key(wanted.package, link), lines)
    }
  }

  @request_for(wanted) else @add_request(edit tx, wanted)
}

fn State.add_request(edit self, edit tx: Tx, wanted: Wanted) -> Text {
  id = tx.new_id()
  @requests.insert(id, AuditRequest { wanted, at: tx.now })
  id
}
