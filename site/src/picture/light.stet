// The colors of the country at each hour and in each weather.
import ../rules/calendar { Hour }
import ../rules/weather { Weather }
import ./color { Color, hex, mix }

// `sun_height` is 0 at the horizon and 1 at noon. `dark` brings out the stars, and `cloud` hides
// both them and the sun.
pub data Light {
  zenith: Color,
  horizon: Color,
  ground: Color,
  ink: Color,
  sun_across: F64,
  sun_height: F64,
  dark: F64 = 0.0,
  cloud: F64 = 0.0,
}

fn clear_light(hour: Hour) -> Light {
  match hour {
    :morning => Light {
      zenith: hex(0x4f86ab),
      horizon: hex(0xfbd9a8),
      ground: hex(0xc08a55),
      ink: hex(0x2e1c17),
      sun_across: -0.6,
      sun_height: 0.42,
    }
    :afternoon => Light {
      zenith: hex(0x3f7fb0),
      horizon: hex(0xe9e2c2),
      ground: hex(0xcb9552),
      ink: hex(0x321d14),
      sun_across: 0.3,
      sun_height: 0.72,
    }
    :dusk => Light {
      zenith: hex(0x35305f),
      horizon: hex(0xfb9a52),
      ground: hex(0x8d4a36),
      ink: hex(0x1f1114),
      sun_across: 0.52,
      sun_height: 0.08,
      dark: 0.15,
    }
    :night => Light {
      zenith: hex(0x090d24),
      horizon: hex(0x39406f),
      ground: hex(0x352e48),
      ink: hex(0x0e0a12),
      sun_across: 0.7,
      sun_height: -0.7,
      dark: 1.0,
    }
  }
}

// The color that a weather washes over everything, how strongly, and how much of the sky it covers.
table wash(weather: Weather) -> (Int, F64, F64) {
  :clear => (0xffffff, 0.0, 0.0)
  :wind  => (0xcfc3a6, 0.25, 0.3)
  :heat  => (0xfff0c4, 0.5, 0.0)
  :dust  => (0xb5733c, 0.75, 0.6)
  :rain  => (0x6c7a82, 0.75, 0.95)
  :storm => (0x3c3f56, 0.8, 1.0)
  :frost => (0xd5e2ee, 0.6, 0.1)
}

pub fn light_for(hour: Hour, weather: Weather) -> Light {
  clear = clear_light(hour)
  (code, strength, cloud) = wash(weather)

  // The weather blows itself out by night, so that the campfires can be seen.
  left = 1.0 - 0.85 * clear.dark
  Light {
    ..clear,
    zenith: clear.zenith.toward(hex(code), strength * left),
    horizon: clear.horizon.toward(hex(code), strength * left * 0.6),
    ground: clear.ground.toward(hex(code), strength * left * 0.6),
    cloud: cloud * left,
  }
}

pub fn Light.toward(self, other: Light, amount: F64) -> Light {
  Light {
    zenith: @zenith.toward(other.zenith, amount),
    horizon: @horizon.toward(other.horizon, amount),
    ground: @ground.toward(other.ground, amount),
    ink: @ink.toward(other.ink, amount),
    sun_across: mix(@sun_across, other.sun_across, amount),
    sun_height: mix(@sun_height, other.sun_height, amount),
    dark: mix(@dark, other.dark, amount),
    cloud: mix(@cloud, other.cloud, amount),
  }
}
