expect [
  "frame-00113.ppm", "frame-113.ppm", "frame-100000.ppm", "frame-99999999999999999999.ppm",
].all(name => is_frame_past(name, 113))

expect not ["frame-00112.ppm", "frame-.ppm", "frame-+200.ppm", "frame-00200.png", "00200.ppm"].any(
  name => is_frame_past(name, 113)
)
