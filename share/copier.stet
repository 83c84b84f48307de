// The clipboard is behind a port, so that a scene can have the browser refuse to copy.
pub port Copier {
  write(text: Str) within 10s -> copied | refused
}
