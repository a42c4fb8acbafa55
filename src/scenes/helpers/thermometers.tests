// Plays the probes.
import server/scenarios { FakeResponse, PeerRequest, Peers }

// Each probe is a peer, which reports 60 C at once unless a test has scripted its next answers.
pub shared type Thermometers {
  scripts: Map<Text, Deque<FakeResponse>> = Map(),
  pub readonly asked: List<(Text, Moment)> = [],
}

pub fn Thermometers.new() -> Thermometers { Thermometers {} }

pub Thermometers is Peers {
  fn respond(edit self, request: PeerRequest) -> FakeResponse {
    @asked.push((request.peer, request.at))
    @scripts.get_or_insert(request.peer, Deque()).pop_front() else reads("60")
  }
}

pub fn Thermometers.script(edit self, probe: Str, answers: [FakeResponse]) {
  for answer in answers { @scripts.get_or_insert(probe, Deque()).push_back(answer) }
}

pub fn Thermometers.forget_scripts(edit self) { @scripts.clear() }

pub fn reads(celsius: Str, after: Duration = 0s) -> FakeResponse {
  FakeResponse { body: "\{\"celsius\": {celsius}\}", delay_ms: after.ms() }
}
