import file_details
import system { FakeDisk }

with Fs, Disk, FileInfo, FileControl = FakeDisk.new()

const good = "code,price\na,12\nb,31\nc,9\n"
const sorted = "code,price\na,9\nb,12\nc,31\n"

fn check_with_mode(shop: Folder, contents: Str, mode: Int) {
  io.remove("shop/stock.csv")
  io.save("shop/stock.csv", contents)
  file_details.chmod("shop/stock.csv", mode)
  expect take_in_save(shop, shop.table_stat(), Zone.new_utc()).write_failure is none
  for name in io.list_names("shop") {
    wanted = if name == "stock.csv" { mode } else { (mode & 0o666) | 0o200 }
    expect file_details.metadata("shop/{name}", false)?.mode == wanted
  }
}

const modes = [0o666, 0o755, 0o640, 0o600, 0o444, 0o400]

test "the files beside a table are open to just the people that it is, however that changes" {
  io.make_folders("shop")
  shop = folder.open("shop", "stock.csv")
  first = each(modes)
  check_with_mode(shop, good, first)
  check_with_mode(shop, sorted, first)
  check_with_mode(
    shop,
    each(sorted, sorted + "d,5\n", good, sorted.replace("a,9", "a,8")),
    each(modes),
  )
}
