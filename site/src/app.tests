// The page with no GPU, or with one that's taken away. Its other tests are in page_tests/, by
// subject.
import test_tabs { open_tab, wait }
import ./page_tests/helpers/colors { color_in_lake, color_in_picture, is_blue }
import ./page_tests/helpers/driving { open_lake, pick_basin, skip }

with test_tabs

test "a browser with no GPU is told so" {
  expect open_tab("/").is_visible("This page needs WebGPU.")
}

test "the lake comes back as it was after the GPU is lost" {
  set_time_limit(12m)

  tab = open_lake()
  pick_basin(tab, "Shallow pond")
  wait(2s)
  tab.lose_gpu(missing_for: 3s)
  skip(tab, 7s)
  expect is_blue(color_in_picture(tab, 0.5, 0.01)) and not is_blue(color_in_lake(tab, 50.0, 15.0))
}
