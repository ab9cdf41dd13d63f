// Who is asking.
import server/http

// A member who has signed in. Only this module can make one, so nothing can read or act as another.
pub check Viewer { pub readonly id: Text }

pub fn viewer_for(caller: http.SignedIn<Text>) -> Viewer {
  claim result.id == caller.id

  Viewer { id: caller.id }
}
