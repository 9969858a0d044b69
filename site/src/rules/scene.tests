fn is_met(need: Need) -> Bool {
  need.is_met(Rider {
    water: 2,
    strength: 4,
    things: [:rope, :key],
    companions: [:mule, :dog],
    news: [:sold, :ford],
  })
}

test is_met {
  :nothing          => true
  :thing(:key)      => true
  :thing(:opal)     => false
  :companion(:dog)  => true
  :companion(:crow) => false
  :news(:ford)      => true
  :news(:spring)    => false
  :water(2)         => true
  :water(3)         => false
  :strength(4)      => true
  :strength(5)      => false
}
