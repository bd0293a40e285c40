// The mold's tree, regrouped for the lanes. A branch is a run of passages with no fork in it, so
// they all carry one flow. It ends in a cavity, or at a junction of two or more branches.
import ./mold { Mold }

pub data Branch {
  channels: List<Size>,  // In the order that melt reaches them.
  cavity: Size?,
  first_child: Size,  // Its children are side by side in the list, after it.
  end_child: Size,
}

pub fn of(mold: Mold) -> List<Branch> {
  var branches = List<Branch>(), heads: List<Size> = [0]
  while branches.size < heads.size {
    var last = heads[branches.size], channels: List<Size> = [last]
    while mold.channels[last].feeds is :channels([only]) {
      channels.push(only)
      last = only
    }

    first_child = heads.size
    var cavity: Size? = none
    match mold.channels[last].feeds {
      :channels(fed) => heads.extend(fed)
      :cavity(position) => cavity = position
    }

    branches.push(Branch { channels, cavity, first_child, end_child: heads.size })
  }

  branches
}
