expect empty_passes(:left, :right, true) == 0
expect empty_passes(:right, :right, true) == 1
expect empty_passes(:left, :left, false) == 1
expect empty_passes(:right, :left, false) == 2
