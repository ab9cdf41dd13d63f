// The routes for a paragraph's versions.
import error
import json { Json }
import server/http { Request, Response, SignedIn }
import server/verbs { Verbs }
import ./access { Viewer }
import ./notebook
import ./pages { Wanted }
import ./state { Address, database, State }
import ./version_ids { VersionId }
import ./version_rules { has_valid_versions, words_of }

pub fn add_routes(edit router: http.Router<Text>) {
  router.read("GET /notes/:id/paragraphs/:name/versions", list)
  router.write("DELETE /notes/:id/paragraphs/:name/versions/:version", erase)

  // Pruning parses the quoting paragraphs, and one member's can take over 3 s. This leaves time for
  // the author's and any other member's, so that it takes a crowd to get it refused.
  router.with(http.Options { cpu: 10s }, group => {
    group.write("POST /notes/:id/paragraphs/:name/prune", prune)
  })
}

pub data VersionView { version: Text, at: Moment, source: Text }
pub data VersionList { versions: List<VersionView>, next: Text? }
VersionList is Json { writes_null = true }

fn list(
  caller: SignedIn<Text>,
  request: Request,
  id: Str,
  name: Str,
  wanted: Wanted,
) -> VersionList {
  address = Address { note: id, paragraph: name }
  database.read(request, state => {
    error.found(view(state, access.viewer_for(caller), address, wanted))
  })
}

// Returns none if the paragraph doesn't exist, or the viewer may not read it.
pub fn view(state: State, viewer: Viewer, address: Address, wanted: Wanted) -> VersionList? {
  claim (result is not none) == state.may_read(viewer, address)
  claim if has_valid_versions(state) and result is some(listed) {
    every shown in listed.versions {
      any id: VersionId {
        shown.version == version_ids.written(id) and words_of(state, address, id) == shown.source
      }
    }
  }

  _ = try state.text_for(viewer, address)

  // The cursor is the last id on the page before. Anything else gets the first page, as in /notes.
  ids = newest_ids(state, address, version_ids.parse(wanted.from), wanted.limit + 1)
  versions = ids.first_items(wanted.limit).map(id => {
    version = state.version(address, id) else panic("only a shared paragraph has versions")
    VersionView { version: version_ids.written(id), at: version.at, source: version.text }
  })

  next: Text? = if ids.size > wanted.limit { versions.last()?.version } else { none }
  VersionList { versions, next }
}

fn newest_ids(state: State, address: Address, before: VersionId?, count: Int) -> List<VersionId> {
  current = state.current_versions.get(address) else return []
  var ids: List<VersionId> = if before is some(id) and id <= current.id { [] } else { [current.id] }
  earlier = state.earlier_versions.all()
    .under(address)
    .from((address, current.first_id))
    .before((address, before else current.id))
  for (_, id) in earlier.reversed().limit(count - ids.size).keys() { ids.push(id) }
  ids
}

fn erase(caller: SignedIn<Text>, request: Request, id: Str, name: Str, version: Str) -> Response {
  database.write(request, caller, (state, tx) => {
    notebook.erase_version(edit state, edit tx, Address { note: id, paragraph: name }, version)
    http.empty(204)
  })
}

fn prune(caller: SignedIn<Text>, request: Request, id: Str, name: Str) -> Response {
  address = Address { note: id, paragraph: name }
  database.write(request, caller, (state, tx) => {
    http.json_of(200, notebook.prune_versions(edit state, tx, address))
  })
}
