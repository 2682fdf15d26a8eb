name,address,type,order,factor,offset,units,axes,owner,row_axis,column_axis,decimals
idle_speed,0x00,u16,big,0.25,0,rpm,,ann@example.com,,,
fan_on_temperature,0x02,u8,,0.75,-48,°C,,ann@example.com,,,
torque_gain,0x04,f32,little,,,Nm/A,,bo@example.com,,,
warmup_enrichment,0x08,f16,little,100,0,%,4,ann@example.com,coolant,,
spark_advance,0x20,i16,big,0.5,0,deg,6x8,bo@example.com,load,speed,1
speed,0x80,u16,big,0.25,0,rpm,8,ann@example.com,,,0
load,0x90,u8,,0.5,0,%,6,ann@example.com,,,0
coolant,0x96,u8,,1,-40,°C,4,ann@example.com,,,
boost_limit,0x9a,u8,,2,0,kPa,8,cy@example.com,speed,,
throttle_limit,0xa2,u16,big,0.00152587890625,0,%,,cy@example.com,,,3
