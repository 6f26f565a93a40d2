import sha256 { sha256 }
import system { FakeDisk }
import ./blocks { Layout }
import ./choosing { Device, first_patch }
import ./library { load }
import ./noise { noise }
import ./plan { Digest }

fn disk_with_images() -> FakeDisk {
  var disk = FakeDisk.new()
  disk.files["images/old"] = copy "bootpumpfans".bytes
  disk.files["images/new"] = copy "bootfans".bytes
  disk
}

with Fs, Disk, FileInfo, FileControl = disk_with_images()

const roomy = Layout { block_size: 4, image_blocks: 3, scratch_blocks: 1 }

fn route_from(library: Library, from: Digest?, layout: Layout) -> Route {
  Route { from, to: library.newest, layout }
}

test "each route has its own plan, whether or not that's cached" {
  library = load("images", "new")
  for _ in 0..2 {
    expect plan_for_route(
      library,
      route_from(library, sha256("bootpumpfans"), roomy),
    )?.plan.steps.size == 1
    expect plan_for_route(library, route_from(library, none, roomy))?.plan.steps.size == 2
    expect plan_for_route(library, route_from(library, none, Layout {
      ..roomy,
      block_size: 3,
    }))?.plan.steps.size == 3
  }
}

test "there's no plan for an image that's missing or too large" {
  library = load("images", "new")
  expect plan_for_route(library, Route { from: sha256("gone"), to: library.newest, layout: roomy })
    is none
  expect plan_for_route(library, Route { from: none, to: sha256("gone"), layout: roomy }) is none
  expect plan_for_route(library, route_from(library, none, Layout { ..roomy, image_blocks: 1 }))
    is none
}

// The library of a server that starts with these patches in its data.
fn started(folder: Path, newest: Str, unfinished: [Patch] = []) -> Library {
  library = load(folder, newest)
  var counts: UnfinishedCounts = Map()
  for patch in unfinished { counts.increment(patch.route.to) }

  size_for(library, counts)
  library
}

// Each FETCH and CONFIRM looks up its controller's plan. This begins a patch from every image on
// every layout, and returns how many of those plans would then have to be made again.
fn lost_plans(library: Library, layouts: [Layout]) -> Int {
  var routes = List<Route>()
  for digest in library.images.keys() {
    for layout in layouts {
      for can_splice in [false, true] {
        patch = first_patch(library, Device { installed: digest, layout, can_splice })
        routes.push(patch.route)
      }

      // Even a spliced plan that wasn't chosen is needed, to compare with at the next BEGIN.
      if digest != library.newest {
        routes.push(Route { ..route_from(library, digest, layout), may_splice: true })
      }
    }
  }

  routes.count(route => Plans.get(route) is none)
}

test "eight large old images on four layouts are patched together without planning again" {
  set_time_limit(120s)
  for version in u8(0)..=8 {
    Fs.files["large/v{version}"] = List.filled(blocks.max_image_size, version)
  }

  layouts = [u16(0), 1, 2, 4].map(scratch_blocks => {
    Layout { block_size: 256, image_blocks: 65_536, scratch_blocks }
  })

  expect lost_plans(started("large", "v8"), layouts) == 0
}

type Versions = Int where 1 <= it <= 12
type ImageSize = Int where 1 <= it <= 5000
type RealBlock = Int where 256 <= it <= 1024

// The cache starts with no room, so small images show what large ones would.
test "there's room for both kinds of plan from every image on four layouts" (
  versions: Versions,
  size: ImageSize,
  flashes: [(RealBlock, u16); 4],
) with Plans = PlanCache { plans: Lru(1, 0) } {
  // The versions have much the same blocks in different orders, so plans have circles too.
  for version in 0..versions {
    Fs.files["fleet/v{version}"] = List.filled_by(size, at => u8((at / 256) ^ version))
  }

  layouts = flashes.map(((block_size, scratch_blocks)) => {
    Layout { block_size, image_blocks: 20, scratch_blocks }
  })

  expect lost_plans(started("fleet", "v0"), layouts) == 0
}

test "there's room for plans that are all short spans" with Plans = PlanCache { plans: Lru(1, 0) } {
  Fs.files["fleet/v0"] =
    List.filled_by(20_000, at => if at % 18 == 0 { u8(at / 18 % 251) } else { 0xff })
  for version in u64(1)..=3 { Fs.files["fleet/v{version}"] = noise(100, version) }

  layouts = [u16(0), 1, 2, 4].map(scratch_blocks => {
    Layout { block_size: 4096, image_blocks: 5, scratch_blocks }
  })

  expect lost_plans(started("fleet", "v0"), layouts) == 0
}

// Each release is followed by a restart, which empties the cache. Patches to all the earlier ones
// are still in progress.
test "there's room for the patches in progress too, whatever has been released since" (
  sizes: [ImageSize; 3],
  flashes: [(RealBlock, u16); 4],
) {
  // They're all short spans, so that their plans come close to the most that's allowed for.
  for version, size in sizes {
    Fs.files["fleet/v{version}"] =
      List.filled_by(size, at => if at % 18 == 0 { u8(version) } else { 0xff })
  }

  layouts = flashes.map(((block_size, scratch_blocks)) => {
    Layout { block_size, image_blocks: 20, scratch_blocks }
  })

  var unfinished = List<Patch>()
  for version in 0..sizes.size {
    with Plans = PlanCache { plans: Lru(1, 0) } {
      library = started("fleet", "v{version}", unfinished)
      for patch in unfinished { expect plan_for_patch(library, patch) is not none }

      expect lost_plans(library, layouts) == 0
      expect unfinished.all(patch => Plans.get(patch.route) is not none)
      for digest in library.images.keys() {
        for layout in layouts {
          for can_splice in [false, true] {
            unfinished.push(first_patch(library, Device { installed: digest, layout, can_splice }))
          }
        }
      }
    }
  }
}
