import ../tests/model { Model, Plain }

fn Model.global(edit self, realm: Int, title: Str) -> Plain {
  @pass(@globals[realm].get(title) else panic("it is defined"), 0)
}

fn Model.invoke(edit self, realm: Int, title: Str, arguments: [Plain]) -> Plain {
  @call(0, @global(realm, title), arguments)
}

fn Model.open_shop(edit self, day: Day, number: Int, services: [Plain]) -> Int {
  @load(shop(day))
  _ = @invoke(@globals.size - 1, "open", [Plain.int(number)] + services)
  @globals.size - 1
}

fn run_in_model(day: Day) -> Summary {
  var model = Model { max_depth: 100 }, summary = Summary {}
  model.load(catalog())
  model.load(wallet(day))
  _ = model.invoke(1, "stock", [:int(day.items)])
  _ = model.invoke(2, "open", [])
  services = [model.global(1, "find"), model.global(2, "pay"), model.make(0, :host_function("log"))]

  var shops = List.filled_by(shop_count, at => model.open_shop(day, at, services))
  for number in 1..=day.orders {
    receipt = model.invoke(shops[number % shop_count], "order", [:int(number)])
    :thing(id) = receipt else panic("an order gives an object")
    :record(fields) = model.things[model.original(id)].body else panic("a receipt is a record")
    if fields.get("total") is some(:int(total)) { summary.takings += total }
    if fields.get("status") is some(:text("declined")) { summary.declined += 1 }

    if number % day.orders_between_reloads == 0 {
      at = number / day.orders_between_reloads % shop_count
      model.disconnected.add(shops[at])
      summary.still_held += model.holders(shops[at], services).sum()
      shops[at] = model.open_shop(day, at, services)
    }
  }

  Summary { ..summary, logged_bytes: model.log.size }
}

test "a short day ends the same in the runtime and in the model" {
  day = Day { items: 20_000, orders: 1500, carts_kept: 100, orders_between_reloads: 125 }
  expect run(day) == run_in_model(day)
}
