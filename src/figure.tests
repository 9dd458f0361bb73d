import ./helpers { costume_of }

fn picture(looks: Costume, pose: Pose, is_friend: Bool) -> List<Text> {
  draw(looks, pose, is_friend, palette.night).text().lines().map(line => Text(line.trim_end()))
}

test "a tall friend, waving" {
  expect picture(costume_of("tall crowned blue drummer"), :arms_out, true)
    == ["♥ WWW ♥", `\(o.o)/`, "  [X]", `♥ / \ ♥`]
}

test "a short stranger, standing still" {
  expect picture(costume_of("short horned green juggler"), :still, false)
    == ["", "  (_)", " (^.^)", ` /o°o\`]
}

test "every costume, pose and marking looks different without color" {
  var seen = Set<List<Text>>()
  for stature in costume.Height.all {
    for hat in costume.Hat.all {
      for mask in costume.Mask.all {
        for role in costume.Role.all {
          for pose in Pose.all {
            looks = Costume { height: stature, hat, mask, role }
            expect seen.add(picture(looks, pose, false)) and seen.add(picture(looks, pose, true))
          }
        }
      }
    }
  }
}
