// Worlds for the tests.
import ./source
import ./world { World }

pub fn parse(text: [u8]) -> World { world.read(source.of_bytes(copy text)) }
