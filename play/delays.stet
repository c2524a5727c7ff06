// Puts the speakers, the screen and the pads on one timeline.
//
// Every time that the game passes in is on the song clock, which is the position in the music that
// it's sending to the speakers at that moment.

pub data Delays {
  sound: Duration = 0s,   // From when the game plays a sound until the player hears it.
  screen: Duration = 0s,  // From when it draws a frame until the player sees it.
}

// Returns the position in the music that the player hears at a time on the song clock.
pub fn heard_at(now: Duration, delays: Delays) -> Duration { now - delays.sound }

// Returns the time on the song clock at which the player hears a position in the music.
pub fn when_heard(position: Duration, delays: Delays) -> Duration { position + delays.sound }

// Returns the position that the player will be hearing when they see a frame that's drawn now.
pub fn shown_at(now: Duration, delays: Delays) -> Duration { heard_at(now + delays.screen, delays) }
