test seconds {
  1      => "0.1 s"
  100    => "0.1 s"
  901    => "1.0 s"
  60_000 => "60.0 s"
  60_001 => "60.1 s"
}
