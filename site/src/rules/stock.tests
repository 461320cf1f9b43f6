import ./own_text
import ./typing

fn stock_for(taught: Lesson) -> Stock {
  text = own_text.read("flakes kubernetes ".repeat(49) + "kafka kafka jiffies shed zoo") catch _ {
    panic("the text was refused")
  }

  of(taught, text: text)
}

fn own_words(stock: Stock) -> Text { stock.words[..stock.own_count].join(" ") }

test "a word of his is usable if it's built in or came twice, once he has its keys" {
  expect own_words(stock_for(:home)) == "flakes kafka shed"
  expect own_words(stock_for(:py)) == "flakes kafka shed"
  expect own_words(stock_for(:bv)) == "flakes kafka kubernetes shed"
  expect own_words(stock_for(:qxz)) == "flakes kafka kubernetes shed zoo"
}

test "every built-in word is there too, and only once" {
  taught = Lesson.all[each(0..8)]
  words = stock_for(taught).words
  expect taught.words().all(word => words.has(word)) and Set.of(words).size == words.size
  expect of(taught).words == taught.words()
}

test "a pair can be practiced if a word has it" {
  ku = typing.pair("ku")
  expect stock_for(:bv).can_practice(ku)
  expect not stock_for(:py).can_practice(ku) and not of(:qxz).can_practice(ku)
}
