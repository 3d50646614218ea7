define { table $name { $($key = $value),* } } { $(set($name, $key, $value));* }
define { sum($($term),+) } { $($term)$+* }
define { zip [$($left),*] [$($right),*] } { [$(($left, $right)),*] }
define { show $($item),* } { print($item) }
table sizes { small = 1, large = (2 * 5) }
sum(a, b, c)
zip [1, 2] [x, y]
zip [1, 2, 3] [x, y]
table sizes { small = 1, large: 10 }
