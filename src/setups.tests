// Setups that several fixed cases share. Each ends with a newline, so that lines can be added.

pub const pair = """
  machine nas stops in 1m
  machine web stops in 30s needs nas
  reader nas

  """

// The reader is beside a chain of three.
pub const basement = """
  machine switch stops in 10s
  machine nas stops in 60s needs switch
  machine web stops in 90s needs nas
  machine pi stops in 20s needs switch
  reader pi

  """

// The machines and the battery of examples/stormy-night.txt.
pub const stormy_basement = """
  machine switch stops in 10s
  machine nas stops in 1m starts in 2m needs switch
  machine web stops in 15s needs nas
  machine pi stops in 20s needs switch
  reader pi
  battery 10m recharges in 1h40m

  """

// The media server rides out 2 minutes of a cut.
pub const media_basement = """
  machine switch stops in 10s
  machine nas stops in 1m needs switch
  machine media stops in 30s rides out 2m needs nas
  reader switch

  """
