// What a rod rests on as its cam turns. It's the same at any rotation, speed or friction.
import ./design { Cam }
import ./foot { Foot }
import ./outline { Outline }
import ./track { Track }

// A point follows its cam's path. A foot has a track of its own, which is slow to work out.
pub type Route = pointed(Outline) | footed(Foot, Track)

pub fn Route.new(cam: Cam) -> Route {
  claim result.is_of(cam)

  match cam.rod.foot {
    none => :pointed(cam.path())
    some(foot) => :footed(foot, Track(cam.path(), foot))
  }
}

pub spec fn Route.is_of(self, cam: Cam) -> Bool {
  match self {
    :pointed(path) => cam.rod.foot is none and identical(path, cam.path())
    :footed(foot, track) =>
      identical(cam.rod.foot, some(foot)) and identical(track, Track(cam.path(), foot))
  }
}

// The height of the rod's lowest rest.
pub fn Route.lowest(self) -> F64 {
  match self {
    :pointed(path) => path.lowest()
    :footed(_, track) => track.lowest()
  }
}
