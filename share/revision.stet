// How the server and the page tell that a save would replace another device's work.

// Each grid that's opened makes up a UUID, so two tabs are two devices.
pub type DeviceId = Text where it.size <= 36

// An icon's latest save. The numbers count up, and `device` is none if the save didn't give one.
pub data Revision { number: Int = 0, device: DeviceId? = none }

// Where a change was made, and the latest revision that had been heard of there.
pub data Origin { device: DeviceId, seen: Int }

// A device's own save doesn't overtake it, even if the reply was lost.
pub fn Revision.overtakes(self, origin: Origin) -> Bool {
  @number != origin.seen and @device != origin.device
}

// The code of the refusal that such a change gets.
pub const overtaken_code = "overtaken"
