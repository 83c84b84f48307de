// The device's clock is behind a port, so that a scene can give a phone one that's wrong.
pub port DeviceClock {
  now() readonly -> Moment
}
