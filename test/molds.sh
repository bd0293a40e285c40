# Large molds, for the scripts here and in slow/. After its own arguments, each takes any of these
# settings, as in `family_mold 32 limit=200 switch=true`:
#
#   limit=MPA       the machine's pressure limit, which is otherwise 160
#   switch=true     the machine switches to 60 MPa at 98%
#   step_down=true  no channel may be wider than its feeder
#   together_s=S    the goal
#   ranges=usual    the sprue is at least 5 mm, a runner at least 2, and a gate at most 2.5
#   ranges=recut    only the first six gates are free, which leaves 117,649 designs

# Takes an awk program that grows a tree from the sprue, "s", and then the settings. The program
# ends by calling print_file.
print_mold() (
  shape=$1
  shift
  limit=160 switch=null step_down=false together_s=null ranges=free
  for setting in "$@"; do
    case $setting in
      limit=?*) limit=${setting#*=} ;;
      switch=true) switch='{"at_percent":98,"hold_mpa":60}' ;;
      switch=false) switch=null ;;
      step_down=true | step_down=false) step_down=${setting#*=} ;;
      together_s=?*) together_s=${setting#*=} ;;
      ranges=usual | ranges=recut) ranges=${setting#*=} ;;
      *) echo "a mold has no setting $setting" >&2; exit 1 ;;
    esac
  done

  awk -v limit="$limit" -v machine_switch="$switch" -v step_down="$step_down" \
    -v together_s="$together_s" -v ranges="$ranges" '
  function between(low, high) {
    seed = (seed * 16807) % 2147483647
    return low + seed % (high - low + 1)
  }
  function range_of(kind) {
    if (ranges == "free") return ""
    if (kind == "gate") {
      is_cut = ranges == "recut" && cavity_count >= 6
      return is_cut ? ",\"min_mm\":1.5,\"max_mm\":1.5" : ",\"max_mm\":2.5"
    }
    if (ranges == "recut") return ",\"min_mm\":5,\"max_mm\":5"
    return kind == "sprue" ? ",\"min_mm\":5" : ",\"min_mm\":2"
  }
  function add_channel(kind, name, from, length_mm) {
    channels = channels sprintf(",{\"name\":\"%s\",\"from\":\"%s\",\"length_mm\":%d%s}",
      name, from, length_mm, range_of(kind))
  }
  # Ends a runner with a gate and a cavity.
  function add_cavity(runner, volume_cm3, thickness_mm) {
    add_channel("gate", runner "g", runner, 1)
    if (cavity_count++) cavities = cavities ","
    cavities = cavities sprintf("{\"name\":\"part-%s\",\"from\":\"%sg\",\"volume_cm3\":%d," \
      "\"wall\":{\"thickness_mm\":%g,\"flow_length_mm\":%d}}",
      runner, runner, volume_cm3, thickness_mm, 30 + 4 * volume_cm3)
    total_cm3 += volume_cm3
  }
  function print_file(flow_cm3_per_s) {
    printf "{\"machine\":{\"flow_cm3_per_s\":%d,\"max_pressure_mpa\":%s,\"switch\":%s},\n",
      flow_cm3_per_s, limit, machine_switch
    print "\"step_down\":" step_down ",\"together_s\":" together_s ","
    print "\"cutters_mm\":[0.8,1,1.2,1.5,1.8,2,2.5,3,3.5,4,4.5,5,6,7,8],"
    print "\"melt\":[{\"shear_per_s\":10,\"viscosity_pa_s\":2400},"
    print "{\"shear_per_s\":100,\"viscosity_pa_s\":900},"
    print "{\"shear_per_s\":1000,\"viscosity_pa_s\":220},"
    print "{\"shear_per_s\":10000,\"viscosity_pa_s\":44},"
    print "{\"shear_per_s\":100000,\"viscosity_pa_s\":8.5}],"
    print "\"channels\":[{\"name\":\"s\",\"length_mm\":60" range_of("sprue") "}" channels "],"
    print "\"cavities\":[" cavities "]}"
  }'"$shape"
)

# Prints a mold of $1 cavities, which a tree of two-way forks feeds. A channel's name is its
# feeder's and one more letter.
family_mold() (
  count=$1
  shift
  print_mold '
  function grow(from, tips,    side, name, volume_cm3) {
    for (side = 0; side < 2; side++) {
      name = from side
      add_channel("runner", name, from, between(20, 70))
      if (tips > 2) { grow(name, tips / 2); continue }
      volume_cm3 = between(2, 24)
      add_cavity(name, volume_cm3, between(15, 22) / 10)
    }
  }
  BEGIN {
    count = '"$count"'
    seed = 12345 * count
    grow("s", count)
    print_file(total_cm3 * 0.85)
  }' "$@"
)

# Prints a mold of 32 identical cavities, which two rows of eight channels feed in pairs.
fishbone_mold() {
  print_mold '
  BEGIN {
    for (row = 0; row < 2; row++) {
      for (place = 0; place < 8; place++) {
        spine = "s" row place
        add_channel("runner", spine, place ? "s" row (place - 1) : "s", 40)
        for (side = 0; side < 2; side++) {
          add_channel("runner", spine side, spine, 30)
          add_cavity(spine side, 6, 2)
        }
      }
    }
    print_file(total_cm3)
  }' "$@"
}

# Prints a mold of 12 to 20 cavities, drawn from the seed $1. Its forks have any number of branches,
# of any size, so it may be a tree, a star or a fishbone.
drawn_mold() (
  first_seed=$1
  shift
  print_mold '
  function grow(from, tips,    left, part, name) {
    for (left = tips; left > 0; left -= part) {
      part = between(1, left < tips ? left : tips - 1)
      name = "c" ++count
      add_channel("runner", name, from, between(20, 60))
      if (part > 1) grow(name, part)
      else add_cavity(name, between(4, 16), 2)
    }
  }
  BEGIN {
    first_seed = '"$first_seed"'
    seed = 12345 * first_seed
    grow("s", 12 + first_seed % 9)
    print_file(total_cm3 * 0.85)
  }' "$@"
)
