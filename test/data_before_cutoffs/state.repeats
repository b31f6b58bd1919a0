áY£/†ü„H:´VR¶ðÍmq¶ÇbÞýƒ«˜áÉ}.hòM¡