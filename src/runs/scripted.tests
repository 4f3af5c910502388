// A fake server that gives the replies that a test has written out, in turn.
import server/scenarios { FakeResponse, PeerRequest, Peers }

pub shared data Scripted { replies: List<FakeResponse> = [], heard: List<(Text, Moment)> = [] }

pub Scripted is Peers {
  fn respond(edit self, request: PeerRequest) -> FakeResponse {
    @heard.push((request.route[0], request.at))
    expect not @replies.is_empty()
    @replies.remove(0)
  }
}

// Returns each call's method, and the whole seconds since the first call, as in "GET 2".
pub fn Scripted.calls(self) -> List<Text> {
  @heard.map(((method, at)) => "{method} {(at - @heard[0].1).seconds()}")
}
