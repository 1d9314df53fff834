test triad_of {
  :apart, :apart, :apart          => :empty
  :outgoing, :outgoing, :apart    => :fan_out
  :outgoing, :apart, :outgoing    => :chain
  :mutual, :apart, :incoming      => :mutual_in
  :outgoing, :outgoing, :outgoing => :feed_forward
  :outgoing, :incoming, :outgoing => :cycle
}

test "a pattern's code counts its mutual, one-way and unjoined pairs" {
  ties = [each(Tie.all), each(Tie.all), each(Tie.all)]
  triad = triad_of(ties[0], ties[1], ties[2])
  mutual = ties.count(tie => tie is :mutual)
  apart = ties.count(tie => tie is :apart)
  expect triad.code.starts_with("{mutual}{3 - mutual - apart}{apart}")
  expect triad.mutual_pairs == mutual and triad.one_way_pairs == 3 - mutual - apart
  expect triad.is_connected() == (apart <= 1)
}
