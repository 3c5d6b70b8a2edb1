test without_margin {
  "  the wedding   * " => "  the wedding"
  "dress.\t*"          => "dress."
  "*"                  => ""
  "* * *"              => ""
  "It is *very*"       => "It is *very*"
  "It is *very* *"     => "It is *very*"
  "* 2 * 3"            => "* 2 * 3"
  "Oh ****"            => "Oh ****"
}
