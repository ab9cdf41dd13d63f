// Lets a test read as any member, with no server.
pub fn viewer_named(id: Str) -> Viewer { Viewer { id } }
