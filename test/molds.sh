# Large molds, for the scripts here and in slow/.

export shop='"cutters_mm":[0.8,1,1.2,1.5,1.8,2,2.5,3,3.5,4,4.5,5,6,7,8],
"melt":[{"shear_per_s":10,"viscosity_pa_s":2400},{"shear_per_s":100,"viscosity_pa_s":900},
{"shear_per_s":1000,"viscosity_pa_s":220},{"shear_per_s":10000,"viscosity_pa_s":44},
{"shear_per_s":100000,"viscosity_pa_s":8.5}],'

# Prints a mold of $1 cavities, which a tree of two-way forks feeds.
family_mold() {
  awk -v count="$1" 'function between(low, high) {
    seed = (seed * 16807) % 2147483647
    return low + seed % (high - low + 1)
  }
  function grow(from, tips,    side, name, volume) {
    for (side = 0; side < 2; side++) {
      name = from side
      channels = channels sprintf(channel, name, from, between(20, 70))
      if (tips > 2) { grow(name, tips / 2); continue }
      channels = channels sprintf(channel, name "g", name, 1)
      volume = between(2, 24)
      total += volume
      cavities = cavities comma sprintf(cavity, name, name, volume, between(15, 22), 30 + 4 * volume)
      comma = ","
    }
  }
  BEGIN {
    seed = 12345 * count
    channel = ",{\"name\":\"%s\",\"from\":\"%s\",\"length_mm\":%d}"
    cavity = "{\"name\":\"part-%s\",\"from\":\"%sg\",\"volume_cm3\":%d," \
      "\"wall\":{\"thickness_mm\":%de-1,\"flow_length_mm\":%d}}"
    grow("s", count)
    printf "{\"machine\":{\"flow_cm3_per_s\":%d,\"max_pressure_mpa\":160},", total * 0.85
    print ENVIRON["shop"]
    print "\"channels\":[{\"name\":\"s\",\"length_mm\":60}" channels "],"
    print "\"cavities\":[" cavities "]}"
  }'
}

# Prints a family mold of $1 cavities that has been cut, and whose first six gates are to be recut.
# That leaves 117,649 designs.
recut_mold() {
  family_mold "$1" | sed -E 's/:160}/:400}/
    s/("length_mm":[0-9][0-9])}/\1,"min_mm":5,"max_mm":5}/g
    s/("length_mm":1)}/\1,"min_mm":1.5,"max_mm":1.5}/7g
    s/("length_mm":1)}/\1,"max_mm":2.5}/g'
}

# Prints a mold of 32 identical cavities, which two rows of eight channels feed in pairs.
fishbone_mold() {
  awk 'BEGIN {
    channel = ",{\"name\":\"%s\",\"from\":\"%s\",\"length_mm\":%d}"
    cavity = "{\"name\":\"part-%s\",\"from\":\"%sg\",\"volume_cm3\":6," \
      "\"wall\":{\"thickness_mm\":2,\"flow_length_mm\":54}}"
    for (row = 0; row < 2; row++) {
      for (place = 0; place < 8; place++) {
        spine = "s" row place
        channels = channels sprintf(channel, spine, place ? "s" row (place - 1) : "s", 40)
        for (side = 0; side < 2; side++) {
          name = spine side
          channels = channels sprintf(channel channel, name, spine, 30, name "g", name, 1)
          cavities = cavities comma sprintf(cavity, name, name)
          comma = ","
        }
      }
    }
    printf "{\"machine\":{\"flow_cm3_per_s\":192,\"max_pressure_mpa\":160},"
    print ENVIRON["shop"]
    print "\"channels\":[{\"name\":\"s\",\"length_mm\":60}" channels "],"
    print "\"cavities\":[" cavities "]}"
  }'
}

# Prints a mold of 12 to 20 cavities, drawn from the seed $1. Its forks have any number of branches,
# of any size, so it may be a tree, a star or a fishbone.
drawn_mold() {
  awk -v first_seed="$1" 'function between(low, high) {
    seed = (seed * 16807) % 2147483647
    return low + seed % (high - low + 1)
  }
  function grow(from, tips,    left, part, name, volume) {
    for (left = tips; left > 0; left -= part) {
      part = between(1, left < tips ? left : tips - 1)
      name = "c" ++count
      channels = channels sprintf(channel, name, from, between(20, 60))
      if (part > 1) { grow(name, part); continue }
      channels = channels sprintf(channel, name "g", name, 1)
      volume = between(4, 16)
      total += volume
      cavities = cavities comma sprintf(cavity, name, name, volume, 30 + 4 * volume)
      comma = ","
    }
  }
  BEGIN {
    seed = 12345 * first_seed
    channel = ",{\"name\":\"%s\",\"from\":\"%s\",\"length_mm\":%d}"
    cavity = "{\"name\":\"part-%s\",\"from\":\"%sg\",\"volume_cm3\":%d," \
      "\"wall\":{\"thickness_mm\":2,\"flow_length_mm\":%d}}"
    grow("s", 12 + first_seed % 9)
    printf "{\"machine\":{\"flow_cm3_per_s\":%d,\"max_pressure_mpa\":160},", total * 0.85
    print ENVIRON["shop"]
    print "\"channels\":[{\"name\":\"s\",\"length_mm\":60}" channels "],"
    print "\"cavities\":[" cavities "]}"
  }'
}
