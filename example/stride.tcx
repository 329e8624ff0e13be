<?xml version="1.0" encoding="UTF-8"?>
<TrainingCenterDatabase>
  <Activities>
    <Activity Sport="Running">
      <Lap>
        <Track>
          <Trackpoint><Time>2027-01-07T18:30:00Z</Time></Trackpoint>
          <Trackpoint><Time>2027-01-07T18:30:02Z</Time><DistanceMeters>0</DistanceMeters></Trackpoint>
          <Trackpoint><Time>2027-01-07T18:30:07Z</Time><DistanceMeters>14.2</DistanceMeters></Trackpoint>
          <Trackpoint><Time>2027-01-07T18:30:12Z</Time><DistanceMeters>28.1</DistanceMeters></Trackpoint>
          <Trackpoint><Time>2027-01-07T18:30:17Z</Time><DistanceMeters>42.5</DistanceMeters></Trackpoint>
          <Trackpoint><Time>2027-01-07T18:30:22Z</Time><DistanceMeters>56.4</DistanceMeters></Trackpoint>
          <Trackpoint><Time>2027-01-07T18:30:27Z</Time><DistanceMeters>70.0</DistanceMeters></Trackpoint>
          <Trackpoint><Time>2027-01-07T18:30:32Z</Time><DistanceMeters>84.3</DistanceMeters></Trackpoint>
        </Track>
        <Track>
          <Trackpoint><Time>2027-01-07T18:30:38Z</Time><DistanceMeters>86.0</DistanceMeters></Trackpoint>
          <Trackpoint><Time>2027-01-07T18:30:43Z</Time><DistanceMeters>107.8</DistanceMeters></Trackpoint>
          <Trackpoint><Time>2027-01-07T18:30:48Z</Time><DistanceMeters>130.2</DistanceMeters></Trackpoint>
          <Trackpoint><Time>2027-01-07T18:30:53Z</Time><DistanceMeters>152.4</DistanceMeters></Trackpoint>
          <Trackpoint><Time>2027-01-07T18:30:58Z</Time><DistanceMeters>174.1</DistanceMeters></Trackpoint>
          <Trackpoint><Time>2027-01-07T18:31:03Z</Time><DistanceMeters>196.5</DistanceMeters></Trackpoint>
          <Trackpoint><Time>2027-01-07T18:31:08Z</Time><DistanceMeters>207.9</DistanceMeters></Trackpoint>
          <Trackpoint><Time>2027-01-07T18:31:13Z</Time><DistanceMeters>218.7</DistanceMeters></Trackpoint>
          <Trackpoint><Time>2027-01-07T18:31:18Z</Time><DistanceMeters>229.8</DistanceMeters></Trackpoint>
        </Track>
      </Lap>
    </Activity>
  </Activities>
</TrainingCenterDatabase>
