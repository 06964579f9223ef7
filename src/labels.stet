// The labels that payments are counted by.
import json { Json }
import sql { Row }

// A label's value, such as "upi" or "HDFC". Values are compared exactly as they're spelled.
pub type Value = Text where 1 <= it.size <= 100

pub data Labels { method: Value, bank: Value, region: Value, app_version: Value, merchant: Value }
pub Labels is Json
pub Labels is Row
pub Labels is Ordered

// Picks out the traffic that has each label that's given. With none, that's all of it.
pub data SomeLabels {
  method: Value?,
  bank: Value?,
  region: Value?,
  app_version: Value?,
  merchant: Value?,
}

pub SomeLabels is Json { null_is_none = false }
pub SomeLabels is Row

pub fn SomeLabels.are_in(self, labels: Labels) -> Bool {
  (@method is none or @method == labels.method)
    and (@bank is none or @bank == labels.bank)
    and (@region is none or @region == labels.region)
    and (@app_version is none or @app_version == labels.app_version)
    and (@merchant is none or @merchant == labels.merchant)
}
