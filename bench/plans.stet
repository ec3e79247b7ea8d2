// The shapes of the outlines that load.stet builds. Nodes are numbered in the order of insertion.
import random

// A parent of none is the top level.
pub data Planned { parent: u32?, is_expanded: Bool }

pub data Plan {
  nodes: List<Planned>,
  // The nodes that have children, the largest few of those, and the nodes with few descendants.
  branches: List<u32>,
  huge: List<u32>,
  small: List<u32>,
  // Whether it starts with every node open.
  is_all_open: Bool,
}

// One node in ten is a folder. Four folders hold a twentieth of the nodes each, and nearly all the
// rest hold 1 to 30 entries. Each folder is filled in one go, as when a disk is scanned.
pub fn file_browser(node_count: Size, edit rng: random.Rng) -> Plan {
  // Folder 0 is the top level.
  folder_count = node_count / 10
  var subfolders = List.filled(folder_count, 0)
  var holder = List.filled(folder_count, 0)
  for folder in 1..folder_count {
    holder[folder] = rng.below(folder)
    subfolders[holder[folder]] += 1
  }

  var sizes = subfolders.map(count => max(count, 1 + rng.below(1 + rng.below(27))))
  for folder in 1..=4 { sizes[folder * 5] = node_count / 20 }
  var missing = node_count - sizes.sum()
  while missing != 0 {
    folder = rng.below(folder_count)
    if max(subfolders[folder], 1) <= sizes[folder] + missing.sign() <= 30 {
      sizes[folder] += missing.sign()
      missing -= missing.sign()
    }
  }

  var unplaced = List.filled(folder_count, List<u32>()), node_of = List.filled(folder_count, u32(0))
  for folder in 1..folder_count { unplaced[holder[folder]].push(u32(folder)) }
  var nodes = List<Planned>()
  for folder, size in sizes {
    parent: u32? = if folder == 0 { none } else { node_of[folder] }
    for left in reverse 1..=size {
      if rng.below(left) < unplaced[folder].size and unplaced[folder].pop() is some(inner) {
        node_of[inner] = u32(nodes.size)
        nodes.push(Planned { parent, is_expanded: inner < 200 or not rng.chance(0.07) })
      } else {
        nodes.push(Planned { parent, is_expanded: false })
      }
    }
  }

  plan_of(nodes, is_all_open: false)
}

// One post in fifty starts a thread, and each other replies to one of its thread's last four. New
// posts go to any of the newest `live_threads` threads.
pub fn discussion(node_count: Size, live_threads: Size, edit rng: random.Rng) -> Plan {
  var nodes = List<Planned>(), recent = List<List<u32>>()
  for post in 0..node_count {
    if post == 0 or rng.below(node_count - post) < node_count / 50 - recent.size {
      recent.push([u32(post)])
      nodes.push(Planned { parent: none, is_expanded: true })
    } else {
      edit posts = recent[recent.size - 1 - rng.below(min(live_threads, recent.size))]
      nodes.push(Planned { parent: posts[rng.below(posts.size)], is_expanded: true })
      if posts.size == 4 { posts.remove(0) }
      posts.push(u32(post))
    }
  }

  plan_of(nodes, is_all_open: true)
}

fn plan_of(take nodes: List<Planned>, is_all_open: Bool) -> Plan {
  var sizes = List.filled(nodes.size, u32(1))
  for number, node in reverse nodes {
    if node.parent is some(parent) { sizes[parent] += sizes[number] }
  }

  var branches = List<u32>(), small = List<u32>()
  for number, size in sizes {
    if size > 1 { branches.push(u32(number)) }
    if size <= 8 { small.push(u32(number)) }
  }

  huge = copy branches.sorted_by(number => sizes[number]).last_items(64)
  Plan { nodes, branches, huge, small, is_all_open }
}
